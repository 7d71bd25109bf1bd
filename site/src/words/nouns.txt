ab abbe abbey abbot ability abode absence abyss accent access accord account acid acme acne acorn
acre action actor actress ad adage adder adept admin ado adobe adult adverb advice adze aeon aerie
affair affix afghan aga agate agave agency agenda agent agony aide airbag airport airway aisle ala
alb album alcove alder ale alias alibi alien alley alloy almond aloe alp alpaca alpha altar alto
alum amber amen amoeba amp amulet analogy anatomy angel angler angora animal anime anion anise ankh
ankle anklet annex annual ant ante antenna anthem antic antique antler anvil anxiety aorta apex
aphid apiary app apple apricot apron apse aqua arbor arcade archer archive area arena argon aria ark
armada armful armor armpit army aroma array arrival arrow arson art artery article artist ascent
ascot asp aspect aspen aspic asset aster asthma asylum athlete atlas atoll atom atrium attic attire
auction audio auger auk aunt aunty aura aurora author auto autumn avatar avenue aviary avocado awl
awn awning axiom axle axon aye azalea babe baboon baby backer backlog backup bacon badge badger
bagel baggage bairn baker bakery balcony ballad ballet balloon ballot balm balsa bamboo banana
bandage bandit bane bangle banjo banker banner banquet bar barb barber bard barge barley barn baron
barrel barrier barrow basalt basil basin basket bass bath bather baton battery bauble bay bayou
bazaar beach beacon bead beagle beak beaker bean beanie bear beard bearer beast beater beau beauty
beaver bedbug bedroom bee beech beef beehive beer beet beetle beggar being belfry belief bell belle
belly bench beret berg berm berry berth beryl beta bevy bib bible bicycle bidder bier bigot biker
bikini bile bilge billow binder bingo bio biology biome biopsy biped birch bird birdie birth biscuit
bishop bistro bit biter bitmap black blade blanket blazer blender blimp blip blob bloc blocker bloke
blond blonde blood blossom blouse blower blue bluff blurb boa boar boarder boater bobbin bobble
bobcat bod bodice body boiler bola bole boll bomber bonfire bong bongo bonnet bonsai bonus booklet
boon boor booster booth bootie booty borer bosom boss bot botany bottle bottom bough boulder bouncer
bounty bouquet bout bowel bower bowler box boxer boy bozo bra bracket brad brae brain bran brandy
brash brass brat brawn bread breadth breaker breath breeze brew brewer briar brick bride bridle brie
brig brim brine brink bro broker bronze brooch brook broom broth brother brow brownie browser brunch
brunt brute bucket buddy budgie buffalo buffet buggy bugle builder bulb bulk bull bullet bum bumper
bun bung bunk bunker bunny bureau burg burger burglar burial burl burlap burner burr burro bus bush
bushel busker bustle butler butte buyer buzzer bylaw bypass byre byte byway cab cabal cabbage cabin
cabinet cable cacao cactus cad caddie cadet cadre cafe cairn caliber calico caller cam camel cameo
camera camper campus canal cancer candle candy canine cannon canon canopy cant canvas canyon cape
caper
capital capsule captain caption car carafe caramel carat caravan carb carbon card career carer carol
carpet carrot carton cartoon carver cascade cashew casino cask casket caste castle cat catalog
catcher catnip cavern cavity caw cay cedar ceiling celery cell cellar cello census cent century
cereal chad chaff chai chain chair chalet chalk champ channel chapel chapter chard chariot charity
chaser chasm checker cheek cheese cheetah chef chemist cherry cherub chest chi chick chicken chief
chili chimney chimp chin chisel chit chive choice choir chopper chord chore chorus chow chub chum
chump chunk church chute cicada cider cigar cinch cinder cinema cipher circuit circus citizen citrus
city
civet clan class classic clause clay cleaner cleat clef cleft cleric clerk client cliff climate
climax climber clinic clipper clique cloak clod closet closure cloth clove clover clown clue cluster
coach coaster cob cobalt cobble cobra cobweb cocoa coconut cocoon cod coda coder coffee coffer
coffin cog cohort coif coke col cola cold collage collar college collie colon colony colt column
coma combo comedy comet comic comma company compass concept concert conch condo condor cone conga
contest context convoy cooker cookie cooler coot copier copper copse coral cord corgi corm corn
corner cornet corpse corset cosine costume cot cote cottage cotton couch cougar council counter
country county coup coupon courage courier course court cousin cove coven cowboy coyote crab cracker
cradle crag crane cranny crate crater cravat craw crawler crayon craze crease creator credo creed
creek crepe cress crest crib cricket crier crime crimson critic croc crock crocus crone crony crook
crud cruiser crumb crumpet crust crutch crux crypt crystal cub cubicle cubit cuckoo cud cult culture
cupcake cupful cur curator curd curfew curio curler current curry cursor curtain cushion cusp
custard custom cutlet cutoff cutter cwm cyan cyclone cygnet cymbal cynic cyst czar dad daddy dado
dagger dahlia dairy daisy dal dale dame damper damsel dancer dandy danger day dealer dean dear death
debt debtor decade decal decimal decor decoy deed defect degree deity deli dell delta deluge demo
demon den denim density dentist deposit depot depth deputy derby descent desk dessert destiny deuce
dev device devil dew dhow diadem diagram dial dialect dialog diamond diaper diary diesel digger
digit dike dill dime dimple diner dinghy dinner diode diploma dipper dirge dirk disc disco discord
disease disk ditch ditto ditty diva divan diver divot doc docket doctor dodger dodo doe doer dogma
doily dojo doll dollar dollop dolly dolphin dolt domain dome donkey donor donut doodle door doorway
dope dork dorm dory dosage dough dove dowel dowry dozen dragon drain drake dram drama drawer drawing
dray dreamer dresser drifter drinker driver droid dross drought druid drummer dryad dryer duchy duct
dud dude due duet duff dugout duke dummy dunce dune dungeon duo duplex dusk duster duty duvet dwarf
dyad dyer dynamo dynasty dyne eagle ear earful earl earner earring earth earwig easel east eater
eave ebony eclair eclipse economy ecru edict edition editor eel effect effort ego egret eider eight
eighth eighty eke el elder elegy element eleven elite elixir elk ell elm em embassy ember emblem
embryo emerald emir emoji emotion emperor empire emu en enamel encore ending enemy energy engine
enigma entity entree entry envoy enzyme eon epic episode equator equity era eraser erg ermine errand
error essay essence estate ester eta ether ethic euro eve evening event evil ewe ewer ex exam
example excess expert expo extent extra eyebrow eyeful eyelet eyelid fable fabric facade facet fact
factor factory fad failure fair fairy faith faker falcon family famine fang fantasy farmer fashion
fat fate father fathom faucet faun fauna feast feat feather feature fed fedora fee feeder feeler
feeling feline fellow felon felony female femur fen fencer fender fennel fern ferret ferry fest feta
fete fever fez fiance fiasco fiat fiber fibre fiction fiddler fief field fiend fiesta fife fifth
fifty fig fighter filer filet filler filly fin final finale finch finder finery fink fir firefly
first fisher fist five fixer fixture fjord flab flair flak flan flank flannel flask flat flaw flax
flea fleck fleece fleet flier flight flint flipper floe flora florin florist flour flu flue fluid
fluke
flume flurry flute flux flyer foal fob foe folder folio folk folly font food footing fop foray fore
forest format formula fort forte fortune forty forum fossil founder fount four fourth fowl fox foyer
frank
frat fraud freak freedom freezer frenzy fresco friar fridge friend frieze fright frill fringe frock
frog frolic frond front fruit frump fryer fudge fugue funeral funk funnel fur furnace furrow fury
fusion future gable gadget gaff gaffe gait gal gala galaxy gale gallery galley gallon gam gambit
gamer gamma gamut gander gang gannet gap gar garage garb garland garlic garment garnet garret garter
gas gasket gasp gateway gator gauze gavel gazebo gazelle gazer gecko geek geezer gem gen gender gene
general genie genius genre gent gerbil germ gesture geyser ghost ghoul giant gift gig gill gilt gin
ginger giraffe girder girdle girl girth gist giver gizmo glacier glade gland glass glen glider
glimmer glob globe gloom glory gloss glove glyph gnat gnome gnu goal goalie goat gob goblet goblin
goby god goddess goer gold golem golfer gondola gong goo goodbye goon gopher gorge gorilla gorse
gospel goth
gourd gown grad grader grail grain gram grammar grandma grandpa granite granny grape graph grass
grater grave gravel gravity gravy gray grebe green grey grid grief grime grinder grocer grocery
groin grotto grouch grouse grout grove grower growth grudge gruel grump guava guest guild guile
guilt guise guitar gulch gulf gull gullet gully gumbo gunner guppy guru gusset gutter guy gym gyro
habit habitat hacker haft hag haiku hair haircut hajj hake hall hallway halo hamlet hammock hamster
handbag handful hangar hanger hank harbor hare harem harmony harpy hart hash hat hatchet hater haven
hay hazard haze hazel header heading healer health hearing hearse heart hearth heater heath heaven
heifer height heir heist helium helix helm helmet helper hemp hen herald herb herder hermit heroine
heron hexagon heyday hiatus hiccup hick high highway hiker hill hilt hind hinge hip hippo hire
history hitter hob hobby hobo hockey hod holder hole holiday holly holt hombre home honey hood
hoodie hoop hopper horde horizon horn hornet horror horse hostel hotel hound hour housing hovel
howler hub hubbub hubcap hue hula hulk hull human humbug hump hundred hunk hunter husband hush husk
husky hut hutch hybrid hydra hyena hymn hymnal hyphen ibex ibis iceberg icicle icing icon idea ideal
idiom idiot idler idol idyll igloo iguana ilk image imp impala impulse income index indigo infant
influx ingot injury inlet inmate inn input insect inside insight instant intake integer intent
intern intro iodine ion iota ire iris irony island isle islet item ivory ivy jackal jacket jaguar
jailer jalopy jamb jape jargon jasmine jaunt jay jean jeep jelly jerkin jersey jester jetty jewel
jiffy jigsaw jinx jive job jock jockey joe jogger john joiner joint joist joker joule journal
journey jowl joy judo jug juice jumper jungle junior junta juror jury justice jute kale kappa karat
karma kayak kazoo kebab keeper keg kelp ken kennel kerb kerf kernel ketch ketchup kettle keypad
keyword khaki khan kicker kidney killer kiln kilo kilt kimono kind king kingdom kink kiosk kip
kipper kit kitchen kite kitten kitty kiwi knack knave knight knitter knob knocker knoll knuckle
koala kohl koi kook krill kudu lab label lackey lad ladder ladle lady ladybug lager lagoon lair
laird lake lama lamb lambda lamp lance lane lantern lapel laptop larch lard larder lariat lark
larynx laser lass lasso latex lath lathe latte lattice laundry laurel lava law lawn lawyer layer
layout lea leader leaflet league learner leather lecture ledge ledger leech leek leg legacy legend
legion legume lei lemma lemon lemur lender length lens lentil leopard lesion lesson letter lettuce
levee lever liar liberty library licence lichen lid liege lien lifter ligand lighter lilac lilt lily
limb limbo lime limo limpet linen liner lineup lingo lining linnet lint lintel lion lip lipid liquid
liquor lira lisp litany liter litre liver lizard llama loader loafer loam lobby lobe lobster local
locale locker locket locust lode lodger loft logger logic login logo loin lolly loner loo lookup
loon lord lore lorry loser loss lot lotion lottery lotus lounge lout lover low luau luff luge
luggage lull lullaby lumber lumen lunch lung lush lute luxury lye lynx lyre lyric ma mac macaw mace
machine macro madam mag mage magenta maggot magma magnet magpie maid maiden mailbox main major maker
male mall mallet malt mama mamba mambo mammal mammoth manager mane manger mango mania maniac manner
manor manse mansion mantel mantis mantle mantra manual maple marble mare margin marina marine marker
marlin marmot marrow marsh mart marten martyr mascot mash mason mast mat mate math matrix matron maw
maxim mayor maze mead meadow meal meaning meat medal median medic medium medley meeting melee melody
melon member meme memo memory mender mentor menu mercy merino mermaid mesa mess message metal meteor
meter method metre metric metro mic mica middle midge mien mil mildew mile miller million miner
mineral mini minion mink minnow minor minuet minus minute minx miracle mirage miser misery misfit
mishap mission mister mite mitt mitten mixer mixture moa moat mocha mod mode modem module mogul
mohair mojo molar mole mom moment mommy money monitor monk monkey monsoon monster month mood moon
mope moral moray morel morning morsel mortal mortar mosaic mosque moss mote motel moth mother motif
motion motive motor motto mould mound mousse mouth mover movie mower mud muffin mugger mule mullet
mum mummy mural muscle museum mush musk musket muslin mussel mustard mutant mutiny mutt mutton
myriad myrtle mystery myth nacho nadir nan nanny nape napkin narwhal nation native nature nave navel
navy nebula neck nectar needle neon nephew nerd nerve nettle network neuron newbie newt nib niche
nickel niece night nine ninety ninja ninth nit noble nock node noel nog noise nomad noodle nook noon
noose norm north notion nougat noun nova novel novice nozzle nuance nugget nun nursery nut nutmeg
nylon nymph oaf oak oar oat oath oatmeal obi oblong oboe ocean ocelot ocher ochre octagon octane
octave octet octopus oddity ode odor odour office officer ogre ohm okapi okra olive omega omelet
omen one onion onset onyx op opal opener opening opera opinion optic option oracle orange orator orb
orc orca orchard orchid ordeal ore organ origin oriole orphan oryx osier osprey ostrich otter ounce
outage outcome outcry outfit outing outlaw outlet outline outpost output outset outside oval ovary
oven owl owner oxbow oxide oxlip oyster ozone pa pacer package packer packet pact paddy padlock
padre pagan pager pagoda pail painter pal palace palate palette pall pallet palm pancake panda pane
panel pang pansy panther pantry papa papaya par parcel parent pariah parish parity parka parlor
parody parrot parsley parsnip parson partner party passage passion pasta pastel pastor pastry
pasture pasty pate path patient patina patio patron pattern patty paver payee payer payment payoff
payout pea peace peach peacock peal peanut pear pearl peasant peat pebble pecan peek peeler pelican
pellet penalty pencil pendant penguin penny pension peon peony pepper perfume peril period perk
person peso pest pestle pesto petal petrel petrol pew pewter phantom phase phi phobia phoenix
phoneme photo photon phrase physic pi pianist piano pic picker picket pickle pickup picnic picture
pie pier piety pig pigeon piggy piglet pigment pigsty pike pilaf pilgrim pill pillar pillow pimple
pincer pinion pink pint pinto pioneer pip piper pirate pistil pistol piston pita pitcher pith piton
pity pixel pixie pizza plague plaid planet plank planner planter plaque plasma plastic plateau
platter player plaza plea pleb plenty plight plinth plover ploy plum plumber plume plural pocket pod
podium poem poet poetry pointer poker pole policy polka pollen polo polygon polyp pom pommel pomp
pompom poncho pond pony pooch poodle popcorn pope poppy porch pore port portal porter portion poser
posse possum postage poster posture potion potter pottery pouch poverty prairie pram prank prat
prawn prayer prefix premise preset pretzel priest prig primer prince printer priory prism prison
prize pro problem product prof profile program project prom prong proof prophet prose protein
proverb prow proxy prude psalm psi pub puck pudding puffin pug pulley pulp pulpit pulsar puma pumice
pumpkin pundit punk pup pupil puppet puppy puree purist purity purple purpose purse puss putty pylon
pyramid pyre python quad quail quality qualm quark quarry quart quarter quartet quartz quasar quay
queen quest quiche quid quill quince quip quirk quota rabbi rabbit rabble raccoon racer racket rad
radar radial radian radio radish radon raffia raft rafter rag raga raider railway rainbow raisin
raja rajah ramp ranch rancher rand ranger rapier rapper raptor rarity rascal rash ratio ration raven
ravine ray rayon razor reader reading reality realm realty reaper rebate rebus recap receipt recess
recipe recital rector red redhead reed reef ref reflex refuge refusal regent regime region relic
remedy removal rental renter rep replica reptile resin result retina retro rhea rhino rho rhubarb
rhythm ribbon
rice riddle rider ridge rifle rift rigor rill rim rime rind ringer rink ripple riser rite ritual
river road roadie roan robber robe robin robot roc rocker rocket rod rodent rodeo roe rogue role
roller rook rookie room rooster rose rosette roster rota roti rotor rouge rout router routine rover
rower royalty rubber rubble rubric ruby ruck rudder ruff rug rugby ruler rum rumba rummy rumor
rumour rump rune rung runner runt runway rupee ruse rusk russet rye saber sable sabre sac sachet
safari safe safety saffron saga sage sailor saint sake saki salad salami salary sale saliva salmon
salon saloon salsa salve salvo samba sampler sandal sandbox sardine sari sarong sash satchel satin
satire satyr sauce saucer sauna sausage savant saver savior sax saying scab scald scallop scalp
scamp scanner scar scarab scarf scarlet scene schema scholar school science scion scone scooter
scorer scraper scree scribe script scroll scrum scum scythe sea seabed seafood seagull seam season
seaweed second secret sect section sector sedan sedge seeker seer seesaw segment seller semi sen
senate sender senior sensor sentry sepia sequel sequin serf serif sermon serpent serum servant
server service session settee setter setting setup seven seventh seventy sewer sex sextet sexton
shack shaft shaker shale sham shaman shampoo shank shanty shard shark shaver shawl sheath sheen
sheet sheik sheriff sherry shield shift shim shin shire shirt shiv shoal shooter shopper shore shrew
shrimp shrine shrub shutter shuttle sibling sickle siege sienna sierra siesta sigma signet silk sill
silo silver sim simile sine sinew singer sinker sinner sinus siphon sir siren sisal sister sitar
sitcom sitter six sixth sixty size skater skein skewer skier skiff skill skillet skink skipper skit
skua skull skunk sky skyline slab slag slalom slat slate slaw slayer sledge sleeper sleet sleeve
sleigh sleuth slicer slider slime slipper sliver slob sloe slogan sloop sloth sludge sluice smirk
smith smock smog smoker snack snail snake sneaker snipe sniper snitch snob snot snout society socket
sod soda sodium sofa soffit sol soldier solid solver son sonar sonata song sonnet soot soprano
sorbet sore sorrel sorrow sortie sot soul soup source south sower soy spa spade sparrow spasm spat
spate spatula speaker spec special speck speech spell sphere sphinx spice spider spiel spigot
spinach spindle spine spinner spire spirit spleen splint spoiler sponge spoof spool spore spouse
sprat sprawl spree sprig sprite spruce spud squab squad square squid squire stable stack stadium
staff stag stair stance stanza staple starch starter stat station statue status stave steak steamer
steed steel steeple stein stench steppe stereo steward sticker stigma stile stinger stint stoat
stoic stole stool stopper storage stork story stove strait straw street striker stripe stucco stud
student studio stunt stupor sty stylus subject subset suburb subway success sucker suffix sugar
suite suitor sulfur sultan sumac summary summer summit sumo sump sunbeam sundae sundial sunrise
sunset supper surety surface surfer surgeon surgery surname swami swan swatch swath sweater sweet
swig swimmer swine swing sword sylph symbol symptom synod syntax syrup system tab tabby table tablet
taboo taco tact tad taffy tailor taker talc tale talent talker talon tam tamale tamer tandem tang
tango tanker tanner tannin tapir tare tariff tarmac tarn taro tarot tarp tart tartan tartar tassel
taster tau tavern tea teacher teacup teak teal teapot teaser teat teddy teen teller telly temp
tempest temple tempo ten tenant tendon tenet tenor tenth tenure tepee tern terrace terrain terrier
terror tester textile texture theater theatre theft theme theorem theory therapy theta thicket thigh
thimble thing thinker third thirty thistle thong thorn thought thrall threat three thrift throat
throne throng throw thrush thug thumb thyme tiara tibia tic tick ticker ticket tidbit tide tier tiff
tiger tike tilde tiller timber timbre timer tinder tine tinsel tipple tirade tissue tit titan tithe
title toad toaster toddy toff toffee tofu tog toga toilet token toll tom tomb tomboy tomcat tome ton
toner tong tongue tonic tonight tonne tonsil toon topaz topic topper tor torch tornado torque torso
tort tot tote totem toucan toupee tourist towel tower town toxin tracer tracker tract tractor trade
trader traffic tragedy trailer trainer trait tram trance transit trapper trauma tray treaty treble
tree trellis tremor trench tress triad trial tribe tribute trike trill trinket trio tripod trivet
troll trolley troop trooper trope trophy tropic trough troupe trout trove trowel truant truce truck
trucker truism trumpet trunk truss truth tsar tsunami tub tuba tube tuber tuft tuition tulip tumbler
tummy tumor tun tuna tundra tuner tunic tunnel turban turbine turbo tureen turf turkey turnip turret
turtle tusk tutu tux tuxedo tweed twelve twenty twig twill twin twirl twister twit two tycoon tyke
typhoon typist typo tyrant tyre tyro udder uke ukulele ulcer ulna umber ump umpire uncle unicorn
uniform union unison unit unity upkeep uproar upshot uptake urchin urn usage user usher utensil
utility utopia vac vaccine vacuum vale valet valise valley valor valve vampire van vandal vane
vanilla vanity vapor variant variety vase vassal vat vault veal vector vegan vehicle vein vellum
velvet vendor veneer venom venture venue veranda verb verdict verse version vertex vessel vest vetch
veteran vial vibe vicar vice victim victor victory video viewer vigil vigor viking villa village
villain vine vinegar vintage vinyl viol viola violet violin viper virtue virus visa vision visitor
visor vista vitamin vixen vizier vocal vodka vogue vole volley volt voltage volume vortex votary
voter vow vowel vulture wad wader wadi wafer waffle wagon waif wain waist waiter waiver walker
walkway wallaby wallet walnut walrus wand ward warden ware warmth warning warren warrior wart wasabi
washer wasp watcher watt way weal wealth weapon wearer weasel weather weaver web website wedding
week weekday weekend weevil weft weight weir welder welt wench west whale whaler wharf wheat whelk
whelp whey whiff whim whimsy whisker whisky white whole whorl wick wicker wicket widget widow width
wig wight wigwam wiki wild wildcat wile willow wimp window wine winery winner winter wiper wisdom
wisp wit witch witness wizard woe wok womb wombat wonk wood wool worker workout world wraith wrapper
wrath wreath wren wretch wrinkle wrist writer writing wyrm yacht yak yam yard yarn yawl year yeast
yen yeti yew yoga yogi yogurt yokel yolk youth yucca yule yurt zeal zealot zebra zebu zed zenith
zephyr zest zeta zinc zinnia zip zipper zircon zit zither zodiac zombie zone zoo
