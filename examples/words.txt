a
about
above
absence
act
actions
add
after
again
against
age
ago
air
all
almost
alone
along
also
always
am
an
and
angry
another
answer
any
apple
apples
are
arm
around
art
as
ask
at
ate
away
baby
back
bad
bag
bake
baked
baker
ball
bank
bark
barn
basket
bat
bath
be
bear
beat
beauty
because
bed
bee
been
bees
before
beg
beggars
begin
begins
behind
being
bell
best
bet
better
big
bill
bird
birds
bit
bite
black
bless
blood
blow
blue
boat
body
boil
boils
bold
bone
book
books
born
borrow
both
bottom
bowl
box
boy
boys
bread
break
bridge
bright
bring
broke
broth
brother
brown
build
built
burn
bush
busy
but
butter
buy
by
cake
call
calm
came
can
can't
cap
car
card
care
careful
carry
cart
case
cast
cat
catch
catches
cats
chain
chair
change
charity
cheap
chickens
child
children
choose
city
clean
clear
clock
close
cloth
cloud
coal
coat
cold
come
comes
company
cook
cooks
cool
corn
cost
could
count
cover
cow
cows
cross
crow
cry
cup
cure
cut
dance
dare
dark
date
dawn
day
days
dead
deal
dear
deed
deep
did
die
dig
dime
dine
dinner
dish
do
doctor
does
doesn't
dog
dogs
don't
done
door
down
draw
dream
dress
drink
drop
dry
duck
dust
each
ear
early
earn
earned
earth
east
easy
eat
egg
eggs
empty
end
ends
enough
even
ever
every
eye
eyes
face
fail
fair
fall
family
far
farm
fast
fat
father
fear
feather
feed
feel
feet
fell
fence
few
field
fill
find
fine
fire
first
fish
fit
five
fix
flies
flock
floor
flower
flowers
fly
fold
fonder
food
fool
foot
for
forget
found
four
fox
free
fresh
friend
friends
from
front
fruit
full
fun
game
garden
gate
gather
gave
get
gets
gift
girl
give
glad
glass
glitters
go
goat
goes
gold
golden
gone
good
goose
got
grand
grandma
grass
gray
great
green
greener
ground
grow
grows
had
hair
half
hand
hands
hang
happy
hard
has
haste
hat
hatch
hatched
hate
have
hay
he
head
heal
heals
health
healthy
hear
heard
heart
heat
heavy
held
help
hen
her
here
hid
hide
high
hill
him
his
hit
hold
hole
home
honest
honesty
honey
hope
horse
hot
hour
house
how
hungry
hurry
hurt
i
ice
idle
if
ill
in
indeed
ink
into
iron
is
isn't
it
it's
its
jam
jar
job
joy
judge
jump
just
keep
keeps
kept
kettle
key
kind
kindness
king
kiss
kitchen
knit
know
known
knows
lake
lamb
lamp
land
lane
large
last
late
later
laugh
laughter
lay
lead
leaf
lean
leap
learn
least
leave
led
left
leg
lend
less
let
lid
lie
life
light
like
line
lining
lion
lip
listen
little
live
loaf
lock
long
look
lose
lost
lot
loud
louder
love
low
luck
mad
made
main
make
makes
man
manners
many
mark
mat
may
me
meal
mean
meat
medicine
meet
men
mend
met
mice
might
mile
milk
mill
mind
mine
miss
money
moon
more
morning
moss
most
mother
mouse
mouth
move
much
mud
must
my
nail
name
near
neat
neck
need
needle
neighbor
nest
net
never
new
news
next
nice
night
nine
no
none
nor
nose
not
note
nothing
now
nut
oak
of
off
often
oil
old
on
once
one
only
open
or
other
our
out
oven
over
own
page
paid
pail
pain
pan
part
pass
past
pat
patience
pay
pea
peace
pear
pen
penny
people
perfect
pet
pick
pie
pig
pin
pit
place
plan
plant
plate
play
please
policy
poor
pot
pound
pour
pours
practice
pretty
price
pride
proof
pudding
pull
put
queen
quick
quiet
race
rain
rains
ran
rat
rate
read
real
reap
red
rest
rice
rich
ride
right
ring
ripe
rise
river
road
rock
roll
rolling
roof
room
root
rope
rose
roses
round
row
rule
run
sad
safe
said
sail
sale
salt
same
sand
sat
save
saved
saves
saw
say
sea
seat
second
see
seed
seek
seen
sell
send
set
sew
shall
shame
share
she
sheep
shine
shines
ship
shoe
shop
short
should
show
shut
sick
side
sight
silence
silver
sin
sing
sister
sit
six
skin
sky
sleep
sleeping
slip
slow
small
smell
smile
smoke
snow
so
soap
soft
sold
some
son
song
soon
sorry
soup
sour
sow
speak
spend
spice
spilled
spilt
spoil
spoon
spring
stand
star
start
stay
steady
step
stick
still
stir
stitch
stone
stop
store
storm
story
straw
strike
strong
such
sugar
summer
sun
supper
sure
sweep
sweet
table
tail
take
tale
talk
tall
tame
taste
tea
teach
team
tear
tell
ten
than
thank
that
the
their
them
then
there
these
they
they're
thick
thin
thing
things
think
this
those
thread
three
through
throw
tide
tie
till
time
tin
tip
to
today
toe
together
told
tomorrow
ton
too
took
tooth
top
town
tree
tried
true
trust
truth
try
turn
twice
two
under
until
up
upon
us
use
very
vinegar
virtue
wait
wake
walk
wall
want
war
warm
was
wash
waste
watch
watched
water
waters
way
we
weak
wealth
wealthy
wear
weather
weed
week
well
went
were
west
wet
what
wheel
when
where
which
while
white
who
whole
why
wide
wife
wild
will
win
wind
window
wine
wing
wins
winter
wise
wish
wit
with
without
woman
won
won't
wood
wool
word
words
wore
work
world
worm
worry
worse
worth
would
write
wrong
yard
year
yes
yet
you
you'll
you're
young
your
yourself
