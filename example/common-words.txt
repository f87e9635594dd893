a about after afternoon again all almost alone also although always am an and another any
anywhere are around as ask asked at away back bad bag be because bed been before begin
behind believe best better between big book both bought bread breakfast bring brother
brought built but buy buys by call came can cannot car change changed child children
cities city close coffee cold come could country cup day did different do does dog door
down drink drinking during each early eat end enough even evening ever every everybody eye
face fact family far father feel few find food for forget found friend friendly friends
from garden get give go good got great grow grown had hand happy has have he head hear
help her here high him his home hot house how however if important in inside into is it
its job just keep keeps kind kitchen know large last late learn learned leave let life
like liked little live living long longer look looking looks lunch made make man many
market may me mean might milk miss money month more morning most mother move much must my
name near need never new next night no not nothing now of off office often old on once
only open opened or other our out over own park part people place play put question read
really right room run said same say school see seem several she shop should show sister
sisters small so some something sometimes soon start started still stop story street
streets such summer take takes talk teacher tell than that the their them then there these
they thing think this those thought through time to today together too town train trees
try turn under until up us use very walk walked want wants was watch water way we week
well went were what when where which while white who whose why will with without woman
word work works world would write year yes yet you young younger your
