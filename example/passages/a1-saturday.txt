Level: A1

On Saturday I do not go to school. I get up late and have breakfast in the kitchen. Then I
go to the park with my friend Tom. We play football and we eat ice cream. In the afternoon
I help my mother in the house. In the evening I read a book and go to bed at ten.
