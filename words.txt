ace
act
age
aim
air
ale
ant
ape
arc
arm
art
ash
ate
bat
bed
bee
cap
car
cat
cod
cot
cup
den
dew
die
dog
dot
ear
eat
eel
egg
elm
end
era
eye
fan
fig
fir
gem
god
hat
hen
hot
ice
ink
inn
jar
key
lap
law
leg
lid
lie
lip
log
map
mat
mud
nap
net
nod
nut
oak
oar
oat
ode
oil
old
one
orb
ore
owl
pan
pat
pea
pen
pet
pie
pin
pit
pot
ram
rat
ray
red
rib
rim
rod
rot
row
rug
run
sap
sat
sea
set
sin
sip
sir
sit
sky
son
sun
tan
tap
tar
tea
ten
tie
tin
tip
toe
ton
top
urn
war
web
yes
acre
arch
bear
bell
boat
bone
cane
care
cart
cave
clay
coal
coat
coin
cone
core
dart
dawn
deer
dice
dome
door
dust
earn
east
echo
fern
fire
gate
goat
gold
hare
harp
hero
idol
iron
jade
lace
lake
lamp
lane
late
leaf
line
lion
lore
lute
mane
mask
maze
mint
mist
moat
moon
moss
nest
note
oath
omen
opal
pace
pear
pine
pole
pond
rain
reed
rest
rice
ring
rite
road
robe
roll
root
rope
rose
rune
sage
sail
salt
sand
seal
seed
silk
slip
snow
song
star
tale
tear
tide
tile
tilt
tomb
tone
trap
tree
vase
vine
wind
wine
altar
amber
angel
arena
aside
baron
beast
bread
cedar
chant
charm
clear
cloud
coast
coral
crane
crest
crown
dance
dream
eagle
earth
ember
feast
flame
floor
giant
glass
grain
grape
heart
heron
horse
later
lemon
light
lotus
manor
melon
night
noble
ocean
olive
opera
organ
paint
pearl
petal
piano
plant
raise
raven
relic
river
roast
robin
saint
scale
shade
shore
slate
slide
slope
snake
solar
spear
spice
spire
stair
steam
stone
store
storm
sword
table
tiger
toast
torch
tower
trail
train
treat
water
wedge
