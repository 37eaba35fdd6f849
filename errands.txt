# One errand on each line. Each of these has two key words, so that the teams' turns are alike.
feed the cat
walk the dog
milk the cow
shear the sheep
saddle the horse
catch the goose
count the chickens
follow the fox
rescue the hedgehog
wash the pig
move the beehive
trap the mouse
kiss a frog
hide from the bull
bake a cake
buy some bread
boil an egg
peel the potatoes
chop the onions
pick some apples
stir the soup
steal the cheese
squeeze the lemons
flip the pancakes
pour the tea
grind the coffee
taste the wine
weigh the pumpkin
gather mushrooms
sell the carrots
water the roses
mow the lawn
rake the leaves
plant a tree
dig a grave
paint the fence
lock the gate
mend the roof
sweep the chimney
open the window
light a candle
wind the clock
tune the piano
sharpen the knife
polish the boots
iron a shirt
knit a scarf
fold the blankets
empty the bath
borrow a ladder
return the umbrella
find my glasses
burn the letters
bury the treasure
wrap a present
ring the bell
raise the flag
guard the bridge
row the boat
climb the tower
build a snowman
fly a kite
meet the train
pitch a tent
wake the mayor
fetch the doctor
pay the butcher
bribe the judge
visit the dentist
invite the witch
scare the ghost
dance with grandma
sing to the baby
cancel the wedding
shave your beard
write a poem
