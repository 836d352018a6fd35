;;; Some common English words, in ARPAbet without stress marks.
a AH
a(2) EY
all AO L
and AE N D
at AE T
back B AE K
bad B AE D
bag B AE G
bake B EY K
ball B AO L
ban B AE N
band B AE N D
bank B AE NG K
bark B AA R K
bat B AE T
beach B IY CH
bed B EH D
bee B IY
bell B EH L
bend B EH N D
bent B EH N T
best B EH S T
bet B EH T
big B IH G
bike B AY K
bit B IH T
bite B AY T
black B L AE K
blank B L AE NG K
block B L AA K
boat B OW T
boil B OY L
bone B OW N
book B UH K
born B AO R N
bow B OW
bow(2) B AW
box B AA K S
brain B R EY N
brave B R EY V
brick B R IH K
bright B R AY T
bring B R IH NG
broke B R OW K
brush B R AH SH
bug B AH G
bump B AH M P
bun B AH N
bunch B AH N CH
busy B IH Z IY
but B AH T
by B AY
cage K EY JH
cake K EY K
call K AO L
came K EY M
can K AE N
cap K AE P
car K AA R
cart K AA R T
cash K AE SH
cat K AE T
catch K AE CH
cave K EY V
chain CH EY N
chart CH AA R T
chat CH AE T
check CH EH K
chest CH EH S T
chick CH IH K
chin CH IH N
chip CH IH P
clap K L AE P
clock K L AA K
coat K OW T
cold K OW L D
colonel K ER N AH L
cone K OW N
cook K UH K
cool K UW L
corn K AO R N
cow K AW
crack K R AE K
crash K R AE SH
cream K R IY M
cry K R AY
cut K AH T
dad D AE D
dark D AA R K
dash D AE SH
date D EY T
day D EY
deck D EH K
deep D IY P
dig D IH G
dime D AY M
dish D IH SH
dive D AY V
dot D AA T
drag D R AE G
drank D R AE NG K
draw D R AO
dream D R IY M
drink D R IH NG K
drive D R AY V
drop D R AA P
dry D R AY
duck D AH K
dust D AH S T
eat IY T
end EH N D
enough IH N AH F
face F EY S
fail F EY L
fall F AO L
fan F AE N
far F AA R
fat F AE T
fed F EH D
feet F IY T
fell F EH L
fight F AY T
fill F IH L
fin F IH N
fine F AY N
fish F IH SH
fit F IH T
five F AY V
fix F IH K S
flag F L AE G
flame F L EY M
flash F L AE SH
flat F L AE T
float F L OW T
fly F L AY
found F AW N D
fox F AA K S
frame F R EY M
free F R IY
friend F R EH N D
fun F AH N
game G EY M
gap G AE P
gate G EY T
gave G EY V
get G EH T
give G IH V
glad G L AE D
goat G OW T
gold G OW L D
got G AA T
grand G R AE N D
green G R IY N
ground G R AW N D
grow G R OW
had HH AE D
hall HH AO L
ham HH AE M
hand HH AE N D
hat HH AE T
hatch HH AE CH
hate HH EY T
have HH AE V
heat HH IY T
hen HH EH N
hide HH AY D
hike HH AY K
hill HH IH L
hit HH IH T
hold HH OW L D
hop HH AA P
hope HH OW P
horn HH AO R N
hot HH AA T
how HH AW
hug HH AH G
ice AY S
in IH N
island AY L AH N D
it IH T
jam JH AE M
jar JH AA R
jaw JH AO
jet JH EH T
job JH AA B
joke JH OW K
jump JH AH M P
just JH AH S T
keep K IY P
kick K IH K
king K IH NG
kit K IH T
kite K AY T
knee N IY
knight N AY T
knob N AA B
knock N AA K
knot N AA T
know N OW
lake L EY K
lamb L AE M
land L AE N D
lap L AE P
late L EY T
laugh L AE F
law L AO
lead L IY D
lead(2) L EH D
let L EH T
light L AY T
like L AY K
line L AY N
lip L IH P
live L IH V
live(2) L AY V
lock L AA K
look L UH K
lot L AA T
low L OW
luck L AH K
lunch L AH N CH
mad M AE D
mail M EY L
main M EY N
make M EY K
man M AE N
map M AE P
mark M AA R K
mat M AE T
match M AE CH
may M EY
meat M IY T
meet M IY T
men M EH N
mend M EH N D
met M EH T
mice M AY S
might M AY T
mine M AY N
mix M IH K S
moon M UW N
mop M AA P
mug M AH G
must M AH S T
my M AY
nail N EY L
name N EY M
nap N AE P
neat N IY T
neck N EH K
nest N EH S T
net N EH T
nice N AY S
night N AY T
nine N AY N
noon N UW N
not N AA T
now N AW
nut N AH T
of AH V
old OW L D
one W AH N
pack P AE K
pad P AE D
page P EY JH
pain P EY N
pan P AE N
park P AA R K
part P AA R T
pat P AE T
patch P AE CH
paw P AO
pay P EY
pen P EH N
pet P EH T
phone F OW N
pick P IH K
pig P IH G
pin P IH N
pink P IH NG K
pint P AY N T
place P L EY S
plan P L AE N
plate P L EY T
play P L EY
plug P L AH G
pool P UW L
pot P AA T
price P R AY S
pump P AH M P
put P UH T
quack K W AE K
queen K W IY N
quick K W IH K
quit K W IH T
quite K W AY T
race R EY S
rack R AE K
rag R AE G
rain R EY N
ram R AE M
ran R AE N
rash R AE SH
rat R AE T
reach R IY CH
read R IY D
read(2) R EH D
red R EH D
rest R EH S T
rice R AY S
ride R AY D
right R AY T
ring R IH NG
rob R AA B
rock R AA K
rope R OW P
round R AW N D
rug R AH G
run R AH N
rush R AH SH
sack S AE K
sad S AE D
said S EH D
sail S EY L
same S EY M
sand S AE N D
sat S AE T
save S EY V
saw S AO
say S EY
scratch S K R AE CH
seat S IY T
see S IY
seen S IY N
sell S EH L
send S EH N D
sent S EH N T
shake SH EY K
shark SH AA R K
shed SH EH D
sheep SH IY P
sheet SH IY T
shell SH EH L
shine SH AY N
ship SH IH P
shop SH AA P
show SH OW
shut SH AH T
sick S IH K
side S AY D
sing S IH NG
sink S IH NG K
sit S IH T
six S IH K S
skate S K EY T
skin S K IH N
skip S K IH P
sky S K AY
slam S L AE M
sled S L EH D
sleep S L IY P
slice S L AY S
slide S L AY D
slope S L OW P
slow S L OW
small S M AO L
smell S M EH L
smoke S M OW K
snack S N AE K
snail S N EY L
snake S N EY K
snap S N AE P
snow S N OW
sock S AA K
soil S OY L
soon S UW N
sound S AW N D
space S P EY S
spell S P EH L
spend S P EH N D
spill S P IH L
spin S P IH N
splash S P L AE SH
spoon S P UW N
spot S P AA T
spring S P R IH NG
stage S T EY JH
stand S T AE N D
star S T AA R
start S T AA R T
state S T EY T
stay S T EY
steam S T IY M
stick S T IH K
still S T IH L
stone S T OW N
stop S T AA P
street S T R IY T
sun S AH N
swam S W AE M
sweet S W IY T
tag T AE G
tail T EY L
take T EY K
tall T AO L
tan T AE N
tank T AE NG K
tap T AE P
tax T AE K S
teach T IY CH
team T IY M
tell T EH L
ten T EH N
tent T EH N T
test T EH S T
thank TH AE NG K
the DH AH
the(2) DH IY
thick TH IH K
thin TH IH N
thing TH IH NG
think TH IH NG K
thorn TH AO R N
though DH OW
three TH R IY
through TH R UW
time T AY M
told T OW L D
took T UH K
tool T UW L
top T AA P
trace T R EY S
track T R AE K
train T R EY N
trap T R AE P
treat T R IY T
tree T R IY
trip T R IH P
truck T R AH K
trust T R AH S T
try T R AY
tv T IY V IY
two T UW
van V AE N
wag W AE G
wake W EY K
wall W AO L
was W AA Z
wave W EY V
wax W AE K S
way W EY
well W EH L
went W EH N T
west W EH S T
wet W EH T
wheat W IY T
when W EH N
white W AY T
who HH UW
why W AY
wide W AY D
wig W IH G
will W IH L
win W IH N
wind W IH N D
wind(2) W AY N D
wing W IH NG
wish W IH SH
woke W OW K
women W IH M AH N
wrap R AE P
wreck R EH K
write R AY T
yacht Y AA T
yet Y EH T
zip Z IH P
