Level: A2

Daniel started a new job in a restaurant last month. He has to get up very early because
he buys the vegetables at the market. The kitchen is hot and noisy, but the other cooks
are friendly. Yesterday he made soup for 40 people and everybody liked it. Next year he
wants to learn how to make his {favourite|favorite} cakes.
