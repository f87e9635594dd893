Level: A1

My name is Sara and I live in a small town. I have a brother and two sisters. We live in a
white house with a big garden. My father works in a shop and my mother is a teacher. In
the morning we eat bread and drink milk. After school I play with my dog. At night we all
watch television in the living room.
