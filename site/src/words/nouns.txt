ab abbe abbey abbot ability abode absence abyss accent access accord account acid acme acne acorn
acre action actor actress ad adage adder adept admin ado adobe adult adverb advice adze aeon aerie
affair affix afghan aga agate agave agency agenda agent agony aide airbag airport airway aisle ala
alb album alcove alder ale alias alibi alien alley alloy almond aloe alp alpaca alpha altar alto
alum amber amen amoeba amp amulet analogy anatomy angel angler angora animal anime anion anise ankh
ankle anklet annex annual ant ante antenna anthem antic antique antler anvil anxiety aorta apex
aphid apiary app apple apricot apron apse aqua arbor arcade archer archive area arena argon aria ark
armada armful armor armpit army aroma array arrival arrow arson art artery article artist ascent
ascot asp aspect aspen aspic asset aster asthma asylum athlete atlas atoll atom atrium attic attire
auction audio auger auk aunt aunty aura aurora author auto autumn avatar avenue aviary avocado awl
awn awning axiom axle axon aye azalea babe baboon baby backer backlog backup bacon badge badger
bagel baggage bairn baker bakery balcony ballad ballet balloon ballot balm balsa bamboo banana
bandage bandit bane bangle banjo banker banner banquet bar barb barber bard barge barley barn baron
barrel barrier barrow basalt basil basin basket bass bath bather baton battery bauble bay bayou
bazaar beach beacon bead beagle beak beaker bean beanie bear beard bearer beast beater beau beauty
beaver bedbug bedroom bee beech beef beehive beer beet beetle beggar being belfry belief bell belle
belly bench beret berg berm berry berth beryl beta bevy bib bible bicycle bidder bier bigot biker
bikini bile bilge billow binder bingo bio biology biome biopsy biped birch bird birdie birth biscuit
bishop bistro bit biter bitmap black blade blanket blazer blender blimp blip blob bloc blocker bloke
blond blonde blood blossom blouse blower blue bluff blurb boa boar boarder boater bobbin bobble
bobcat bod bodice body boiler bola bole boll bomber bonfire bong bongo bonnet bonsai bonus booklet
boon boor booster booth bootie booty borer bosom boss bot botany bottle bottom bough boulder bouncer
bounty bouquet bout bowel bower bowler box boxer boy bozo bra bracket brad brae brain bran brandy
brash brass brat brawn bread breadth breaker breath breeze brew brewer briar brick bride bridle brie
brig brim brine brink bro broker bronze brooch brook broom broth brother brow brownie browser brunch
brunt brute bucket buddy budgie buffalo buffet buggy bugle builder bulb bulk bull bullet bum bumper
bun bung bunk bunker bunny bureau burg burger burglar burial burl burlap burner burr burro bus bush
bushel busker bustle butler butte buyer buzzer bylaw bypass byre byte byway cab cabal cabbage cabin
cabinet cable cacao cactus cad caddie cadet cadre cafe cairn caliber calico caller cam camel cameo
camera camper campus canal cancer candle candy canine cannon canon canopy cant canvas canyon cape
caper
capital capsule captain caption car carafe caramel carat caravan carb carbon card career carer carol
carpet carrot carton cartoon carver cascade cashew casino cask casket caste castle cat catalog
catcher catnip cavern cavity caw cay cedar ceiling celery cell cellar cello census cent century
cereal chad chaff chai chain chair chalet chalk champ channel chapel chapter chard chariot charity
chaser chasm checker cheek cheese cheetah chef chemist cherry cherub chest chi chick chicken chief
chili chimney chimp chin chisel chit chive choice choir chopper chord chore chorus chow chub chum
chump chunk church chute cicada cider cigar cinch cinder cinema cipher circuit circus citizen citrus
city
civet clan class classic clause clay cleaner cleat clef cleft cleric clerk client cliff climate
climax climber clinic clipper clique cloak clod closet closure cloth clove clover clown clue cluster
coach coaster cob cobalt cobble cobra cobweb cocoa coconut cocoon cod coda coder coffee coffer
coffin cog cohort coif coke col cola cold collage collar college collie colon colony colt column
coma combo comedy comet comic comma company compass concept concert conch condo condor cone conga
contest context convoy cooker cookie cooler coot copier copper copse coral cord corgi corm corn
corner cornet corpse corset cosine costume cot cote cottage cotton couch cougar council counter
country county coup coupon courage courier course court cousin cove coven cowboy coyote crab cracker
cradle crag crane cranny crate crater cravat craw crawler crayon craze crease creator credo creed
creek crepe cress crest crib cricket crier crime crimson critic croc crock crocus crone crony crook
crud cruiser crumb crumpet crust crutch crux crypt crystal cub cubicle cubit cuckoo cud cult culture
cupcake cupful cur curator curd curfew curio curler current curry cursor curtain cushion cusp
custard custom cutlet cutoff cutter cwm cyan cyclone cygnet cymbal cynic cyst czar dad daddy dado
dagger dahlia dairy daisy dal dale dame damper damsel dancer dandy danger day dealer dean dear death
debt debtor decade decal decimal decor decoy deed defect degree deity deli dell delta deluge demo
demon den denim density dentist deposit depot depth deputy derby descent desk dessert destiny deuce
dev device devil dew dhow diadem diagram dial dialect dialog diamond diaper diary diesel digger
digit dike dill dime dimple diner dinghy dinner diode diploma dipper dirge dirk disc disco discord
disease disk ditch ditto ditty diva divan diver divot doc docket doctor dodger dodo doe doer dogma
doily dojo doll dollar dollop dolly dolphin dolt domain dome donkey donor donut doodle door doorway
dope dork dorm dory dosage dough dove dowel dowry dozen dragon drain drake dram drama drawer drawing
dray dreamer dresser drifter drinker driver droid dross drought druid drummer dryad dryer duchy duct
dud dude due duet duff dugout duke dummy dunce dune dungeon duo duplex dusk duster duty duvet dwarf
dyad dyer dynamo dynasty dyne eagle ear earful earl earner earring earth earwig easel east eater
eave ebony eclair eclipse economy ecru edict edition editor eel effect effort ego egret eider eight
eighth eighty eke el elder elegy element eleven elite elixir elk ell elm em embassy ember emblem
embryo emerald emir emoji emotion emperor empire emu en enamel encore ending enemy energy engine
enigma entity entree entry envoy enzyme eon epic episode equator equity era eraser erg ermine errand
error essay essence estate ester eta ether ethic euro eve evening event evil ewe ewer ex exam
example excess expert expo extent extra eyebrow eyeful eyelet eyelid fable fabric facade facet fact
factor factory fad failure fair fairy faith faker falcon family famine fang fantasy farmer fashion
fat fate father fathom faucet faun fauna feast feat feather feature fed fedora fee feeder feeler
feeling feline fellow felon felony female femur fen fencer fender fennel fern ferret ferry fest feta
fete fever fez fiance fiasco fiat fiber fibre fiction fiddler fief field fiend fiesta fife fifth
fifty fig fighter filer filet filler filly fin final finale finch finder finery fink fir firefly
first fisher fist five fixer fixture fjord flab flair flak flan flank flannel flask flat flaw flax
flea fleck fleece fleet flier flight flint flipper floe flora florin florist flour flu flue fluid
fluke
flume flurry flute flux flyer foal fob foe folder folio folk folly font food footing fop foray fore
forest format formula fort forte fortune forty forum fossil founder fount four fourth fowl fox foyer
frank
frat fraud freak freedom freezer frenzy fresco friar fridge friend frieze fright frill fringe frock
frog frolic frond front fruit frump fryer fudge fugue funeral funk funnel fur furnace furrow fury
fusion future gable gadget gaff gaffe gait gal gala galaxy gale gallery galley gallon gam gambit
gamer gamma gamut gander gang gannet gap gar garage garb garland garlic garment garnet garret garter
gas gasket gasp gateway gator gauze gavel gazebo gazelle gazer gecko geek geezer gem gen gender gene
general genie genius genre gent gerbil germ gesture geyser ghost ghoul giant gift gig gill gilt gin
ginger giraffe girder girdle girl girth gist giver gizmo glacier glade gland glass glen glider
glimmer glob globe gloom glory gloss glove glyph gnat gnome gnu goal goalie goat gob goblet goblin
goby god goddess goer gold golem golfer gondola gong goo goodbye goon gopher gorge gorilla gorse
gospel goth
gourd gown grad grader grail grain gram grammar grandma grandpa granite granny grape graph grass
grater grave gravel gravity gravy gray grebe green grey grid grief grime grinder grocer grocery
groin grotto grouch grouse grout grove grower growth grudge gruel grump guava guest guild guile
guilt guise guitar gulch gulf gull gullet gully gumbo gunner guppy guru gusset gutter guy gym gyro
habit habitat hacker haft hag haiku hair haircut hajj hake hall hallway halo hamlet hammock hamster
handbag handful hangar hanger hank harbor hare harem harmony harpy hart hash hat hatchet hater haven
hay hazard haze hazel header heading healer health hearing hearse heart hearth heater heath heaven
heifer height heir heist helium helix helm helmet helper hemp hen herald herb herder hermit heroine
heron hexagon heyday hiatus hiccup hick high highway hiker hill hilt hind hinge hip hippo hire
history hitter hob hobby hobo hockey hod holder hole holiday holly holt hombre home honey hood
hoodie hoop hopper horde horizon horn hornet horror horse hostel hotel hound hour housing hovel
howler hub hubbub hubcap hue hula hulk hull human humbug hump hundred hunk hunter husband hush husk
husky hut hutch hybrid hydra hyena hymn hymnal hyphen ibex ibis iceberg icicle icing icon idea ideal
idiom idiot idler idol idyll igloo iguana ilk image imp impala impulse income index indigo infant
influx ingot injury inlet inmate inn input insect inside insight instant intake integer intent
intern intro iodine ion iota ire iris irony island isle islet item ivory ivy jackal jacket jaguar
jailer jalopy jamb jape jargon jasmine jaunt jay jean jeep jelly jerkin jersey jester jetty jewel
jiffy jigsaw jinx jive job jock jockey joe jogger john joiner joint joist joker joule journal
journey jowl joy judo jug juice jumper jungle junior junta juror jury justice jute kale kappa karat
karma kayak kazoo kebab keeper keg kelp ken kennel kerb kerf kernel ketch ketchup kettle keypad
keyword khaki khan kicker kidney killer kiln kilo kilt kimono kind king kingdom kink kiosk kip
kipper kit kitchen kite kitten kitty kiwi knack knave knight knitter knob knocker knoll knuckle
koala kohl koi kook krill kudu lab label lackey lad ladder ladle lady ladybug lager lagoon lair
laird lake lama lamb lambda lamp lance lane lantern lapel laptop larch lard larder lariat lark
larynx laser lass lasso latex lath lathe latte lattice laundry laurel lava law lawn lawyer layer
layout lea leader leaflet league learner leather lecture ledge ledger leech leek leg legacy legend
legion legume lei lemma lemon lemur lender length lens lentil leopard lesion lesson letter lettuce
levee lever liar liberty library licence lichen lid liege lien lifter ligand lighter lilac lilt lily
limb limbo lime limo limpet linen liner lineup lingo lining linnet lint lintel lion lip lipid liquid
liquor lira lisp litany liter litre liver lizard llama loader loafer loam lobby lobe lobster local
locale locker locket locust lode lodger loft logger logic login logo loin lolly loner loo lookup
loon lord lore lorry loser loss lot lotion lottery lotus lounge lout lover low luau luff luge
luggage lull lullaby lumber lumen lunch lung lush lute luxury lye lynx lyre lyric ma mac macaw mace
machine macro madam mag mage magenta maggot magma magnet magpie maid maiden mailbox main major maker
male mall mallet malt mama mamba mambo mammal mammoth manager mane manger mango mania maniac manner
manor manse mansion mantel mantis mantle mantra manual maple marble mare margin marina marine marker
marlin marmot marrow marsh mart marten martyr mascot mash mason mast mat mate math matrix matron maw
maxim mayor maze mead meadow meal meaning meat medal median medic medium medley meeting melee melody
melon member meme memo memory mender mentor menu mercy merino mermaid mesa mess message metal meteor
meter method metre metric metro mic mica middle midge mien mil mildew mile miller million miner
mineral mini minion mink minnow minor minuet minus minute minx miracle mirage miser misery misfit
mishap mission mister mite mitt mitten mixer mixture moa moat mocha mod mode modem module mogul
mohair mojo molar mole mom moment mommy money monitor monk monkey monsoon monster month mood moon
mope moral moray morel morning morsel mortal mortar mosaic mosque moss mote motel moth mother motif
motion motive motor motto mould mound mousse mouth mover movie mower mud muffin mugger mule mullet
mum mummy mural muscle museum mush musk musket muslin mussel mustard mutant mutiny mutt mutton
myriad myrtle mystery myth nacho nadir nan nanny nape napkin narwhal nation native nature nave navel
navy nebula neck nectar needle neon nephew nerd nerve nettle network neuron newbie newt nib niche
nickel niece night nine ninety ninja ninth nit noble nock node noel nog noise nomad noodle nook noon
noose norm north notion nougat noun nova novel novice nozzle nuance nugget nun nursery nut nutmeg
nylon nymph oaf oak oar oat oath oatmeal obi oblong oboe ocean ocelot ocher ochre octagon octane
octave octet octopus oddity ode odor odour office officer ogre ohm okapi okra olive omega omelet
omen one onion onset onyx op opal opener opening opera opinion optic option oracle orange orator orb
orc orca orchard orchid ordeal ore organ origin oriole orphan oryx osier osprey ostrich otter ounce
outage outcome outcry outfit outing outlaw outlet outline outpost output outset outside oval ovary
oven owl owner oxbow oxide oxlip oyster ozone pa pacer package packer packet pact paddy padlock
padre pagan pager pagoda pail painter pal palace palate palette pall pallet palm pancake panda pane
panel pang pansy panther pantry papa papaya par parcel parent pariah parish parity parka parlor
parody parrot parsley parsnip parson partner party passage passion pasta pastel pastor pastry
pasture pasty pate path patient patina patio patron pattern patty paver payee payer payment payoff
payout pea peace peach peacock peal peanut pear pearl peasant peat pebble pecan peek peeler pelican
pellet penalty pencil pendant penguin penny pension peon peony pepper perfume peril period perk
person peso pest pestle pesto petal petrel petrol pew pewter phantom phase phi phobia phoenix
phoneme photo photon phrase physic pi pianist piano pic picker picket pickle pickup picnic picture
pie pier piety pig pigeon piggy piglet pigment pigsty pike pilaf pilgrim pill pillar pillow pimple
pincer pinion pink pint pinto pioneer pip piper pirate pistil pistol piston pita pitcher pith piton
pity pixel pixie pizza plague plaid planet plank planner planter plaque plasma plastic plateau
platter player plaza plea pleb plenty plight plinth plover ploy plum plumber plume plural pocket pod
podium poem poet poetry pointer poker pole policy polka pollen polo polygon polyp pom pommel pomp
pompom poncho pond pony pooch poodle popcorn pope poppy porch pore port portal porter portion poser
posse possum postage poster posture potion potter pottery pouch poverty prairie pram prank prat
prawn prayer prefix premise preset pretzel priest prig primer prince printer priory prism prison
prize pro problem product prof profile program project prom prong proof prophet prose protein
proverb prow proxy prude psalm psi pub puck pudding puffin pug pulley pulp pulpit pulsar puma pumice
pumpkin pundit punk pup pupil puppet puppy puree purist purity purple purpose purse puss putty pylon
pyramid pyre python quad quail quality qualm quark quarry quart quarter quartet quartz quasar quay
queen quest quiche quid quill quince quip quirk quota rabbi rabbit rabble raccoon racer racket rad
radar radial radian radio radish radon raffia raft rafter rag raga raider railway rainbow raisin
raja rajah ramp ranch rancher rand ranger rapier rapper raptor rarity rascal rash ratio ration raven
ravine ray rayon razor reader reading reality realm realty reaper rebate rebus recap receipt recess
recipe recital rector red redhead reed reef ref reflex refuge refusal regent regime region relic
remedy removal rental renter rep replica reptile resin result retina retro rhea rhino rho rhubarb
rhythm ribbon
rice riddle rider ridge rifle rift rigor rill rim rime rind ringer rink ripple riser rite ritual
river road roadie roan robber robe robin robot roc rocker rocket rod rodent rodeo roe rogue role
roller rook rookie room rooster rose rosette roster rota roti rotor rouge rout router routine rover
rower royalty rubber rubble rubric ruby ruck rudder ruff rug rugby ruler rum rumba rummy rumor
rumour rump rune rung runner runt runway rupee ruse rusk russet rye saber sable sabre sac sachet
safari safe safety saffron saga sage sailor saint sake saki salad salami salary sale saliva salmon
salon saloon salsa salve salvo samba sampler sandal sandbox sardine sari sarong sash satchel satin
satire satyr sauce saucer sauna sausage savant saver savior sax saying scab scald scallop scalp
scamp scanner scar scarab scarf scarlet scene schema scholar school science scion scone scooter
scorer scraper scree scribe script scroll scrum scum scythe sea seabed seafood seagull seam season
seaweed second secret sect section sector sedan sedge seeker seer seesaw segment seller semi sen
senate sender senior sensor sentry sepia sequel sequin serf serif sermon serpent serum servant
server service session settee setter setting setup seven seventh seventy sewer sex sextet sexton
shack shaft shaker shale sham shaman shampoo shank shanty shard shark shaver shawl sheath sheen
sheet sheik sheriff sherry shield shift shim shin shire shirt shiv shoal shooter shopper shore shrew
shrimp shrine shrub shutter shuttle sibling sickle siege sienna sierra siesta sigma signet silk sill
silo silver sim simile sine sinew singer sinker sinner sinus siphon sir siren sisal sister sitar
sitcom sitter six sixth sixty size skater skein skewer skier skiff skill skillet skink skipper skit
skua skull skunk sky skyline slab slag slalom slat slate slaw slayer sledge sleeper sleet sleeve
sleigh sleuth slicer slider slime slipper sliver slob sloe slogan sloop sloth sludge sluice smirk
smith smock smog smoker snack snail snake sneaker snipe sniper snitch snob snot snout society socket
sod soda sodium sofa soffit sol soldier solid solver son sonar sonata song sonnet soot soprano
sorbet sore sorrel sorrow sortie sot soul soup source south sower soy spa spade sparrow spasm spat
spate spatula speaker spec special speck speech spell sphere sphinx spice spider spiel spigot
spinach spindle spine spinner spire spirit spleen splint spoiler sponge spoof spool spore spouse
sprat sprawl spree sprig sprite spruce spud squab squad square squid squire stable stack stadium
staff stag stair stance stanza staple starch starter stat station statue status stave steak steamer
steed steel steeple stein stench steppe stereo steward sticker stigma stile stinger stint stoat
stoic stole stool stopper storage stork story stove strait straw street striker stripe stucco stud
student studio stunt stupor sty stylus subject subset suburb subway success sucker suffix sugar
suite suitor sulfur sultan sumac summary summer summit sumo sump sunbeam sundae sundial sunrise
sunset supper surety surface surfer surgeon surgery surname swami swan swatch swath sweater sweet
swig swimmer swine swing sword sylph symbol symptom synod syntax syrup system tab tabby table tablet
taboo taco tact tad taffy tailor taker talc tale talent talker talon tam tamale tamer tandem tang
tango tanker tanner tannin tapir tare tariff tarmac tarn taro tarot tarp tart tartan tartar tassel
taster tau tavern tea teacher teacup teak teal teapot teaser teat teddy teen teller telly temp
tempest temple tempo ten tenant tendon tenet tenor tenth tenure tepee tern terrace terrain terrier
terror tester textile texture theater theatre theft theme theorem theory therapy theta thicket thigh
thimble thing thinker third thirty thistle thong thorn thought thrall threat three thrift throat
throne throng throw thrush thug thumb thyme tiara tibia tic tick ticker ticket tidbit tide tier tiff
tiger tike tilde tiller timber timbre timer tinder tine tinsel tipple tirade tissue tit titan tithe
title toad toaster toddy toff toffee tofu tog toga toilet token toll tom tomb tomboy tomcat tome ton
toner tong tongue tonic tonight tonne tonsil toon topaz topic topper tor torch tornado torque torso
tort tot tote totem toucan toupee tourist towel tower town toxin tracer tracker tract tractor trade
trader traffic tragedy trailer trainer trait tram trance transit trapper trauma tray treaty treble
tree trellis tremor trench tress triad trial tribe tribute trike trill trinket trio tripod trivet
troll trolley troop trooper trope trophy tropic trough troupe trout trove trowel truant truce truck
trucker truism trumpet trunk truss truth tsar tsunami tub tuba tube tuber tuft tuition tulip tumbler
tummy tumor tun tuna tundra tuner tunic tunnel turban turbine turbo tureen turf turkey turnip turret
turtle tusk tutu tux tuxedo tweed twelve twenty twig twill twin twirl twister twit two tycoon tyke
typhoon typist typo tyrant tyre tyro udder uke ukulele ulcer ulna umber ump umpire uncle unicorn
uniform union unison unit unity upkeep uproar upshot uptake urchin urn usage user usher utensil
utility utopia vac vaccine vacuum vale valet valise valley valor valve vampire van vandal vane
vanilla vanity vapor variant variety vase vassal vat vault veal vector vegan vehicle vein vellum
velvet vendor veneer venom venture venue veranda verb verdict verse version vertex vessel vest vetch
veteran vial vibe vicar vice victim victor victory video viewer vigil vigor viking villa village
villain vine vinegar vintage vinyl viol viola violet violin viper virtue virus visa vision visitor
visor vista vitamin vixen vizier vocal vodka vogue vole volley volt voltage volume vortex votary
voter vow vowel vulture wad wader wadi wafer waffle wagon waif wain waist waiter waiver walker
walkway wallaby wallet walnut walrus wand ward warden ware warmth warning warren warrior wart wasabi
washer wasp watcher watt way weal wealth weapon wearer weasel weather weaver web website wedding
week weekday weekend weevil weft weight weir welder welt wench west whale whaler wharf wheat whelk
whelp whey whiff whim whimsy whisker whisky white whole whorl wick wicker wicket widget widow width
wig wight wigwam wiki wild wildcat wile willow wimp window wine winery winner winter wiper wisdom
wisp wit witch witness wizard woe wok womb wombat wonk wood wool worker workout world wraith wrapper
wrath wreath wren wretch wrinkle wrist writer writing wyrm yacht yak yam yard yarn yawl year yeast
yen yeti yew yoga yogi yogurt yokel yolk youth yucca yule yurt zeal zealot zebra zebu zed zenith
zephyr zest zeta zinc zinnia zip zipper zircon zit zither zodiac zombie zone zoo

aardvark abacus abasement abatement abattoir abbess abdomen abduction abductor ablution abortion
abrasion abrasive abscess absentee absolute absorber absurdity abundance abuser abutment acacia
academic academy acceptor accession accessory accident accolade accordion accretion accrual accuracy
accuser acetate achiever acidity acolyte acoustic acquirer acquittal acreage acrobat acronym
acrostic acrylic activist activity actuality actuary actuator adapter adaption adaptor addiction
addition additive addressee adenoid adherent adhesion adhesive adieu adjective adjunct adjuster
adjutant admiral admirer admission admixture adopter adoption adornment adulterer adultery advantage
advent adversary adversity advert adviser advisor advisory aeration aerial aerodrome aeroplane
aerosol aesthete aesthetic affection affidavit affinity aftermath afternoon aggressor agitation
agitator agnostic agreement aileron ailment airbase airbed airfare airfield airflow airframe airgun
airhead airline airliner airlock airplane airship airspeed airstrip airwave albatross albino
alchemist alcohol alcoholic alehouse algebra algorithm alignment alkali alkaloid allegory allegro
allergen allergy alleyway alliance alligator allocator allotment allowance allusion almanac
almshouse alphabet alpine altimeter altitude altruist amalgam amaryllis amateur ambiance ambience
ambiguity ambition ambulance amendment amenity amethyst ammeter ammonite amnesiac amnesty ampere
ampersand amphibian amphora amplifier amplitude ampoule amputee amusement anaconda anagram analgesic
analog analogue analyst analyzer anarchist anatomist ancestor ancestry anchorage anchorite anchovy
ancient android anecdote anemone aneurysm animation animator animosity annotator announcer annoyance
annuity annulment anode anomaly anorak antacid anteater antelope anteroom anther anthill anthology
antibody antidote antigen antipathy antiquity antonym apartment aperitif aperture aphorism apology
apostate apostle apparatus appeaser appendage appendix appetiser appetite appetizer applecart applet
appliance applicant applier applique appointee appraisal appraiser approval approver aptitude
aquarium aqueduct aquifer arabesque arachnid arbiter arboretum arborist arbour archangel archduke
archenemy archetype architect archivist archway arguer argument argyle armadillo armament armband
armchair armhole armistice armlet armload armoire armorer armory armoury armrest arpeggio arranger
arrowhead arsenal arsonist artefact artichoke artifact artifice artisan artiste artwork ascension
ascetic ashram ashtray aside aspersion aspirant aspirator aspirin ass assailant assassin assembler
assembly assertion assessor assignee assistant assurance asterisk asteroid asthmatic astronaut
asymmetry atelier atheist atomizer atrocity attache attacker attendant attendee attention attitude
attorney attractor aubergine audience audiobook auditor augury auntie austerity authority autocracy
autocrat automaker automatic automaton autopilot autopsy auxiliary avalanche avenger aversion
aviator avocation avocet avowal awakening axolotl ayatollah azimuth azure babbler bachelor backache
backbeat backbiter backbone backdoor backdrop backhoe backing backlash backlight backrest backroad
backroom backseat backside backslash backstop backstory backswing backwater backyard bagful bagger
bagpipe bagpiper baguette bailiff bailiwick bailout bakeshop balaclava balalaika balancer baler
balladeer ballerina ballgame ballgown ballpark ballpoint ballroom baluster banality bandana bandanna
bandolier bandsaw bandstand bandwagon bandwidth banger banister banknote bannister banquette banshee
bantam banyan baobab baptism barbarian barbarity barbell barcode barfly barista baritone barkeep
barkeeper barker barmaid barnacle barnyard barometer baroness baronet barony barracuda barrette
barrio barrister barroom barstool bartender baseball baseboard baseline basement basher basilica
basilisk bassinet bassist bassline bassoon baster bastion bathhouse bathmat bathrobe bathroom
bathtub batik battalion battleax battler bayberry beachball beachgoer beachhead beanbag beanpole
beanstalk bearing bearskin beating beatnik bedfellow bedpan bedpost bedroll bedsheet bedside bedsit
bedsore bedspread bedspring bedstead bedtime beechnut beefcake beefsteak beekeeper beeline beeper
beetroot beginner beginning begonia behavior behaviour behemoth behind beholder beige believer
bellboy bellhop bellyful beltway bender benefice bequest berserker bestiary betrayal betrayer
betrothal bettor beverage biathlon bicep bicyclist bidet bigamist bighead bighorn bight bigotry
bigwig bilberry billboard billfold billhook billing billion billionth billy binary binding binocular
binomial biochip biofuel biography biologist biopic biosphere biplane birdbath birdcage birdcall
birder birdhouse birthday birthmark birthrate bisection bisector bisexual bishopric bisque bitcoin
bittern bivalve blackbird blackhead blackjack blackout blacktop bladder blasphemy blaster blastoff
bleacher bleeder blessing blinder blinker blizzard blockage blockhead blogger bloodbath bloodline
bloomer blooper blotter blowback blowfly blowgun blowhard blowhole blowout blowpipe blowtorch blowup
bluebell blueberry bluebird bluejay bluffer blusher boardroom boardwalk boaster boathouse boatload
boatswain boatyard bobby bobtail bobwhite bodega bodkin bodyguard bodysuit boffin bogey bogie
bohemian bolero bollard bolus bombing bombshell bonanza bonbon bonehead boob booby bookbag bookcase
booker bookie booking bookmaker bookplate bookshop bookstall bookstore bookworm boombox boomer
boomtown bootee bootlace boozer bordello borehole borough borrower borrowing borzoi bosun botanist
bottler boucle boudoir bouillon boulevard boundary bounder bourbon boutique bovine bowlful bowline
bowsprit bowstring bowtie boxcar boxful boxwood boyfriend boyhood bracelet braggart bragger
brainstem brainwave bramble brasserie brassiere bratwurst bravo brawler brazier breadbox breadline
breakage breakaway breakdown breakout breakup breather breeder brewery brewpub brickbat brickyard
briefcase briefing brier brigade brigadier brigand brimful bringer brioche briquette brisket brocade
brochure brogue broiler brokerage brolly bromide bronco broomstick brothel brouhaha bruiser brunet
brunette brushfire brutality buccaneer bucketful buckeye buckler buckskin buffoon bugaboo bugbear
bugler building buildup bulkhead bulldog bulldozer bulletin bullfight bullfinch bullfrog bullhead
bullhorn bullock bullpen bullring bullseye bullwhip bulrush bulwark bumbag bumblebee bumbler bummer
bumpkin bundler bungalow bungee bungler bunion bunkhouse bur burdock burgher burglary burgundy burka
burlesque burnout burqa burrito bursar bursary busboy bushbaby busload busybody butchery buttercup
butterfly butternut buttock butty buyback buyout buzzard buzzword bye byline byproduct bystander
byword cabana cabaret cabbie cabby cabochon caboose cachet cacophony cadaver caddy cadence cadenza
caesarean cafeteria caftan cagoule caiman cakewalk calabash calamity caldera calendar calfskin
calibre caliper caliphate callback calling calliope callout callus calorie calypso calyx calzone
camber camcorder camellia camisole campanile campfire campsite camshaft canape canary cancan
candidacy candidate canister cannery cannibal cannonade canoeist cantata canteen canticle cantina
canto canton cantor canvasser capacitor capacity capillary capitol capo capon caprice capstan
capstone captaincy captive captivity captor capybara carabiner carapace caravel carbide carbine
carbuncle carcass carcinoma carder cardigan cardinal cardsharp caregiver caret caretaker carhop
caribou carillon carjacker carload carmaker carnation carnival carnivore caroler carousel carpenter
carport carriage carrier carryall carryover cartel carter carthorse cartilage cartload cartouche
cartridge carvery carving carwash casbah casebook caseload casement cashbox cashmere casing cassava
casserole cassette cassock castanet castaway caster casting castoff castor casualty cataclysm
catacomb catalpa catalyst catamaran catamount cataract catbird catchall catchment catchword
catechism category caterer catfight cathedral catheter cathode catkin catsuit cattail cattery
catwalk caucus cauldron causeway cavalcade cavalier caveat ceasefire celebrant celebrity celesta
celibate cellist cellphone cemetery centaur centenary centime centipede centrist centurion ceramic
ceremony certainty cervix cesarean cessation cesspit cesspool cetacean chaffinch chainsaw chairlift
chaise chalice chamber chameleon chancel chancer chancery chandler changer chanter chanteuse chapati
chapbook chaplain chaplet character charade charger charlatan charmer chasuble chateau chatroom
chattel cheater checkbook checkbox checklist checkmark checkout checkroom checkup cheddar cheekbone
chemical chemise chemistry chenille cheque cheroot chestnut chevron chewer chicane chickadee
chickpea chieftain chiffon chignon chihuahua chilblain childhood chiller chimaera chimera chinstrap
chintz chipmunk chipolata chipotle chipper chipset chiseler chloride chocolate choirboy choker
chooser chopstick chorale chorister chorizo chowder chrysalis churl chutney ciabatta cigarette
cigarillo circlet circular cistern citadel citation citrate citron cityscape civilian civility
claimant clambake clampdown clamshell clanger clapboard clapper claret clarinet clarion classmate
classroom clavicle cleanser cleanup clearance clearing cleavage cleaver clerkship cliche clicker
clientele clincher clinician clinker clipboard clipping cloakroom cloche closeout closer closeup
closing clothier clubhouse clunker coalfield coalition coalmine coastline coating coattail cobbler
cochlea cockade cockatiel cockatoo cockerel cockle cockney cockpit cockroach cocktail codebook
codeword codger codicil codpiece coed coffeepot cognac cognate coiffure coinage coiner colander
coliseum collard collation colleague collector collier colliery collision colloid cologne colonel
colonial colonist colonizer colonnade colophon colorant coloring colorist colorway colouring
colourway columbine columnist combatant comber comeback comedian comedown comer comforter commander
commando commenter committal committee committer commode commodity commodore common commoner
commotion communion communist community commuter compactor compadre companion compiler complaint
complex component composer composite compote computer comrade conceit concerto concierge conclave
concord concourse concubine condenser condiment conductor conduit conferee confessor confidant
conformer confusion conger conifer conjurer conjuror conqueror conquest consignee consonant
constable constant consul consulate consumer contagion container contender continent continuum
contrail contralto convent converter conveyer conveyor cookbook cookhouse cookout coolant cooper
copilot coping copycat copyist coquette coracle cordial corduroy corkboard corker cormorant cornball
corncob cornea cornfield cornflake cornice cornrow cornstalk corolla corollary corona coronary
coroner coronet corporal corpuscle corrector corridor corsage corsair cortege cortex corvette
cosigner cosmetic cosmology cosmonaut cosplayer costumer cosy coterie cotillion cottager cotter
coulee councilor counselor countdown countess coupe coupler couplet coupling courgette courser
courtesan courtesy courtier courtroom courtship courtyard couturier covenant coverall covering
coverlet covey coward cowbell cowgirl cowhand cowherd cowhide cowlick cowling coworker cowpat
cowpoke cowrie cowshed cowslip coxswain coypu crabapple crackdown crackpot crafter crampon cranberry
cranium crankcase crasher craving crawdad creamer creamery creation creature creditor creeper
cremation creole crescendo crescent crevasse crevice crewmate cricketer criminal crimper crinoline
critter crocheter crocodile croft crofter croissant crooner cropper croquette crossbar crossbeam
crossbow crosser crosshair crossing crossover crossroad crosswalk crosswind crossword crotch
crotchet croupier crouton crowbar crozier crucible crucifix cruelty cruet cruller cruncher crusader
crusher crybaby cubby cubbyhole cubist cuboid cucumber cufflink cuisine culprit cultist cultivar
culvert cumquat cupboard cupid cupola cuppa curative curbside curbstone curiosity curlew curlicue
currant currency curvature curveball custodian customer cutaway cutback cuticle cutie cutlass cutout
cutthroat cutting cyanide cyberpunk cyborg cyclamen cyclist cyclotron cylinder cypher cypress
czarina dabbler dacha dachshund daemon daffodil daiquiri dalliance dalmatian damask dampener
damselfly damson dandelion daredevil darkroom darling darner dartboard darter dashboard dasher
database dataset dateline daughter dauphin dawdler daybed daybook daytime dazzler deacon deaconess
deadbeat deadbolt deadfall deadline dealing dearie deathbed deathblow deathtrap debacle debater
debenture debugger debutante decadent decagon decanter decathlon deceiver deception decibel decider
decision deckchair deckhand decoder decorator deduction deejay defaulter defeatist defection
defector defence defendant defender defense deferment deferral deficit defiler deflector deformity
defroster degreaser deicer deletion delicacy delimiter delirium deliverer delivery delusion
demagogue demeanor demeanour demerit demesne demigod demijohn demister democracy democrat demotion
denial denier denizen denture deodorant departure dependant dependent depiction depletion deponent
deportee depositor depravity depressor derelict derrick derriere dervish descant deserter desertion
designer desktop desperado despot destroyer detainee detection detective detector detention
detergent deterrent detonator detractor detriment developer deviant deviation deviser devotee
devotion devourer dewberry dewclaw dewdrop dewlap diabetic diagonal dialectic dialer diameter
diaphragm diarist diaspora diatom diatribe dichotomy dickey dictation dictator dieter dietician
dietitian diffuser digestion digestive dignitary dignity dilation dilemma dilution dimension dimmer
dimwit dinar dinette dingbat dingo dinosaur diocese diorama dioxide dioxin diphthong diplomat dipole
dipstick direction directive director directory dirham dirigible dirndl disaster disciple discovery
dishcloth dishful dishpan dishrag dishtowel diskette dismissal disparity dispenser disposal
disputant disrupter disruptor dissenter dissident distaff distiller district diuretic diversion
diversity dividend divider diviner divinity division divisor divorcee docent docker dockside
dockyard doctorate doctrine doddle doeskin dogcart dogfight doggie doggy doghouse dogsbody dogsled
dogwood dollhouse dolmen domestic dominion donation doodad doodler doohickey doorbell doorframe
doorjamb doorknob doormat doornail doorpost doorstep doorstop dormer dormitory dossier doubler
doublet doubloon doubter doughnut dovecote dowager downbeat downdraft downer downfall downpipe
downpour downside downspout downswing downtown downturn dowser doyen doyenne dozer drachma draftee
drafter dragnet dragonfly dragster drainer drainpipe dramatist draper drapery draught drawback
dreadlock dreamboat dreamland dredger dressing dribbler drier driller dripping driveway dromedary
dropkick droplet dropout dropper dropping drover drowning drubbing druggist drugstore drumbeat
drumhead drumlin drumroll drumstick drunk drunkard duality duchess duckbill duckling duckpond
duelist duffel duffer duffle dugong dukedom dulcimer dullard dumbbell dumper dumpling dumpster
dunghill duodenum duration dustbin dustcart dustcloth dustpan dweeb dweller dwelling dyestuff
dynamic dyslexic earache earbud eardrum earflap earldom earlobe earmuff earphone earpiece earplug
earthling earthwork earthworm earworm easement easterly easterner eatery eccentric echelon echidna
ecologist economist ecosystem ecotype ecstasy edger edging edible edifice editorial education
educator effector effigy effluent effusion eggbeater eggcup egghead eggnog eggplant eggshell egoist
egotist eiderdown eighteen eightieth ejection ejector eland elastic election elective elector
electrode electron elephant elevation elevator eleventh elision elitist ellipse elopement emanation
embezzler embolism embosser embrasure emergency emetic emigrant emigre eminence emirate emissary
emission emitter emollient emoticon empanada empath employee employer emporium empress emulation
emulator emulsion enabler enactment enchanter enchilada enclave enclosure encoder encoding encomium
endgame endive endnote endorphin endorser endowment endpaper endpoint enema energizer enforcer
engraver engraving enhancer enjoyment enlarger enlistee enmity enormity enquirer enquiry enrollee
enrolment ensemble ensign entente entourage entrant entreaty entryway envelope epaulet epaulette
epee epicenter epicentre epicure epidemic epidural epigram epigraph epileptic epilog epilogue
epiphany epistle epitaph epithet epitome epoxy epsilon equaliser equality equalizer equation equine
equinox erasure erection eruption escalator escapade escapee escapist escargot escrow espresso
essayist essential estimator estuary etcher etching eternity ethicist ethnicity etude etymology
eulogy euphemism euphonium evacuee evader evaluator evasion evergreen eviction evildoer evocation
evolution exaction examinee examiner excavator exception exchanger excision exciter exclusion
exclusive excretion excursion execution executive executor exemplar exemption exerciser exertion
exhibitor exigency existence exoplanet exorcism exorcist expander expanse expansion expat expediter
expiry explainer expletive exploiter explorer explosion explosive exponent exporter exposure
expulsion extender extension exterior extractor extreme extremist extremity extrovert extrusion
eyeglass eyehole eyelash eyeliner eyepatch eyepiece eyesore eyespot eyrie fabulist facelift
faceplate facial facility facing facsimile faction factoid factorial factotum faculty fader faerie
failing fairing fairway fairyland fairytale fajita fakir falafel falconer fallacy fallback fallout
falsehood falsetto falsity fanatic fanbase fanboy fancier fandango fandom fanfare fanlight fantail
fantasia fantasist fanzine farce farewell farmhand farmhouse farmland farmstead farmyard farrier
farthing fascia fascist fastball fastener fastening fatalist fatality fathead fattener fave favorite
favourite feaster feedbag feeding feedlot fella feller feminist fencepost fennec ferrule ferryboat
festival festivity fetcher fetish fetlock fetus fiancee fibber fibroid fibula fiefdom fielder
fifteen fifteenth fiftieth figment figurine filament filbert filename filigree filing filling fillip
filmmaker filmstrip filtrate finalist financier finding fingering fingertip finial finisher firearm
fireball firebird firebox firebrand firebreak firebrick firebug firefight fireguard firehouse
fireplace fireplug fireside firestorm firetrap firetruck firewall firework firing firmament
firstborn fishbone fishbowl fishcake fishery fishhook fishnet fishpond fissure fistfight fistful
fitment fitter fitting fixation fixative fixing flagon flagpole flagship flagstaff flagstone
flamenco flamer flamingo flange flanker flapjack flapper flashback flashbulb flashcard flasher
flashgun flatbed flatboat flatbread flatcar flatiron flatland flatmate flatterer flattop flatworm
flautist flavoring fleabag fleabite fledgling fleshpot flintlock flipbook floater floodgate
floorplan flophouse floret flosser flotation flotilla flowchart flowerbed flowerpot fluoride flutist
flyover flypaper flypast flytrap flyweight flywheel foetus fogey foghorn fogy foible foldout
folksong folktale follicle follower following fondant fondue foodie foodstuff football footbath
footer footfall footgear foothill foothold footlight footpath footprint footrace footrest footstep
footstool forager forearm forebear forecourt foredeck forefront forehand forehead foreigner foreleg
forelimb forelock forename forenoon foresail foreshore foreskin forester foretaste foreword forger
forgery forkful forklift formalist formality formation formatter forsythia fortieth fortnight
fortress forwarder foundation foundling foundry fountain foursome fourteen foxglove foxhole foxhound
fracas fraction fragrance frailty framer framework franc frappe fraudster freebie freehold freesia
freestyle freeway freighter frequency fresher fretboard fretsaw friary fricassee friction frigate
frippery frisson frittata frivolity frontage frontier frosting fruitcake fuchsia fugitive fulcrum
fullback fuller fulmar fumbler fumigator funder funfair fungicide funicular furball furlong furrier
fuselage fusilier fusillade fusspot futon futurist gabardine gaffer gaggle gaiter galleon gambler
gamecock gamete gangplank gangster gangway gantry gaol gaoler garbanzo gardener gardenia gargoyle
gasbag gasholder gaslight gastropod gateau gatefold gatehouse gatepost gatherer gathering gaucho
gauntlet gazette gazetteer gazillion gearbox gearshift geisha gelatin gelding gemstone gendarme
genealogy generator generic genocide genome genotype gentian gentile geode geography geologist
geometry geranium gerbera germicide gerund getaway getter getup gewgaw gherkin ghetto giantess
gibbet gibbon gigabit gigabyte gigawatt giggler gigolo gilder gimlet gimmick ginkgo girlhood
giveaway giveback given gizzard gladiator glassful glazer glazier gleaner globule glossary glovebox
glowworm glutton goalmouth goalpost goatee goatherd goatskin gobbler godfather godmother godparent
godsend godson gofer goiter goitre goldfinch goldmine goldsmith gonad gondolier goner goober goodie
goody goofball goosebump gorget gorgon goshawk gosling gossiper gouache goulash gourmand gourmet
governess governor grabber gradation gradient grafter granary grandad grandaunt granddad grandee
grandson granita grannie granola grantee grantor granule grapevine graphic grassland gratin grating
gratuity graveside graveyard grazer greaser great greenback greenbelt greenhorn greenroom greenway
greeter greeting gremlin grenade grenadier greyhound gridiron gridline grievance griffin grifter
grille gripper grizzly grommet groomer grotesque grounder groundhog groundnut grouper groupie
grouping growler grownup grubstake grumbler gryphon guarantor guaranty guardian guardrail guardroom
gudgeon guerilla guerrilla guesser guidebook guideline guidepost guider guilder guildhall guillemot
guinea guitarist gumball gumboot gumdrop gumshoe gunboat gunfight gunnysack gunrunner gunship
gunshot gunsmith gunwale gurney gusher guzzler gymkhana gymnasium gymnast gyration gyroscope
hacienda hackney hacksaw haddock haggler hailstone hailstorm hairball hairband hairbrush hairclip
hairdo hairdryer hairgrip hairline hairnet hairpiece hairpin hairspray hairstyle halberd halfback
halfpipe halftime halftone halfwit halibut halide halogen halter halyard hamburger handball handbell
handbill handbook handbrake handcart handclap handgrip handgun handheld handhold handler handloom
handmaid handoff handout handover handprint handrail handsaw handset handshake handstand hanging
hangnail hangout hangover hangup hankering hankie hanky happening harasser harbinger hardback
hardcover hardener hardhat hardliner hardship hardtop hardwood harebell haricot harlequin harlot
harmonic harmonica harmonium harpist harridan harrier harvester hashtag hasp hassock hatband hatbox
hatchback hatchery hatchling hatchway hatmaker hatpin hatred hatter hauler haulier haunch haversack
hawker hawser hawthorn hayfield hayloft haymaker hayrick hayride hayseed haystack hazelnut headache
headband headboard headcount headdress headlamp headland headlight headliner headlock headphone
headpiece headrest headset headship headstand headstone headwater headwind headword hearer heartache
heartbeat hearthrug heartland heathen heather heatwave heckler hectare hedgehog hedgerow hedonist
heiress heirloom helipad heliport hellcat hellhole hellion helping helpline helpmate hemline hemlock
henhouse heptagon herbalist herbicide herbivore heresy heretic heritage hermitage hernia herring
hewer hexagram hibachi hibiscus hickey hickory hideaway hideout hiding hierarchy highball highboy
highchair highland highness hijab hijacker hijacking hillock hillside hilltop hindrance hipbone
hippie hippy hipster hireling hirer histamine histogram historian hoagie hoarder hoarding hoaxer
hobbyist hobgoblin hobnail hoedown hogshead holdall holding holdout holdover holdup hollyhock
holocaust hologram homage homebody homeboy homebuyer homeland homemaker homeopath homeowner homepage
homeroom hometown homicide homily hominid homograph homonym homophone honcho honeybee honeydew
honeypot honoree honorific hoodlum hoodoo hoofbeat hookah hookup hookworm hooligan hoopoe hooray
hooter hopeful hormone hornbeam hornbill hornpipe horoscope horsebox horsefly horseshoe horsetail
hosanna hosepipe hospice hospital hostage hostelry hostess hostility hostler hotbed hotcake hotdog
hotelier hothead hothouse hotline hotplate hotpot hotshot hotspot hourglass houseboat housecoat
housefly household housemaid housemate housetop howitzer huckster hugger humanist humanity humanoid
humidor hummock humorist humpback hundredth huntress hurdler hurler hurray hurricane hussar hustler
hyacinth hydrangea hydrant hydrofoil hydroxide hygienist hymnbook hyperbola hyperlink hypnotist
hypocrisy hypocrite iceboat icebox icecap icepack icepick idealist identity ideogram ideologue
ideology idiocy idolater igniter ignition ignoramus illness illusion imaginary imam imbalance
imbecile imbroglio imitation imitator immersion immigrant immortal immunity impasse impeller
implosion importer imposter impostor improver impurity inanity incentive inception incidence
incident incision incisor inclusion incomer incubator incubus incumbent incurable incursion
indecency indemnity indexer indicator inducer inductee induction inductor industry inequity infamy
infection inference inferior inferno infidel infield infielder infinity infirmary infirmity infix
inflow informant informer infuser infusion ingenue inhalant inhaler inheritor inhibitor iniquity
initiator injection injector injustice inkblot inkjet inkling inkpad inkpot inkstand inkwell inning
innkeeper innocent innovator innuendo inpatient inquest inquirer inquiry inrush insanity inseam
insertion insider insignia insole insomniac inspector installer instep instinct insulator insurance
insurer insurgent intaglio integral intellect intensity intention intercom interior interlude
internee internist interplay interval intestine intimacy intranet introvert intruder intrusion
intuition invader invective invention inventor inverse inversion inverter investor invitee iodide
ionizer irritant islander isobar isolator isomer isotope isthmus iteration itinerant itinerary
jacaranda jackass jackboot jackdaw jackpot jacquard jailbird jailbreak jailhouse jailor jalapeno
jalousie jambalaya jamboree jammer janitor javelin jawbone jawline jaybird jaywalker jealousy
jellybean jellyroll jenny jerboa jerrycan jetliner jetpack jeweler jeweller jihad jihadist jitterbug
jobber jockstrap jonquil jotter jotting jouster joyrider joystick jubilee judgement judgment
judiciary jugful juggler jugular juicer jujube jukebox julep jumbo jumpsuit junction juncture
juniper junket junkie junkyard jurist juvenile kaftan kangaroo kart kasbah kayaker keelboat keepsake
kerchief kerfuffle kestrel keycard keyhole keynote keyring keystone keystroke kickback kickboxer
kickoff kickstand kidder kiddie kiddo kiddy kidnapper killdeer killing killjoy kilobyte kilogram
kilometer kilometre kiloton kilowatt kindness kingpin kingship kinkajou kinship kitbag klaxon klutz
knapsack kneeler kneepad knockdown knockoff knockout knothole korma kumquat labeler laborer labourer
laburnum labyrinth lacemaker lacewing lacing lacuna ladybird ladyship laggard lakeside lambskin
lamppost lamprey lampshade lancer lancet landau lander landfall landfill landform landing landlady
landline landlord landmark landmass landmine landowner landslide landslip language lanyard lapdog
lapidary lapwing larceny larkspur lasagna lasagne lashing latchkey latecomer latency latitude latke
latrine laugher launcher launchpad launderer laundress laureate lavatory lawgiver lawmaker lawnmower
lawsuit laxative layabout layaway layette layoff layover layperson layup leadoff leaker leaning
leaper leaseback leasehold leaver leaving lecher lectern lecturer leftist leftover lefty legality
legate legation legging legionary legwarmer leitmotif lemming lemonade leotard leper lessee lessor
letdown letterbox letup leveler leveller leviathan lexicon liability liaison libation liberal
liberator libertine libido librarian libretto licensee licensor licking lido lifebelt lifeboat
lifebuoy lifecycle lifeguard lifeline lifer lifesaver lifespan lifestyle lifetime liftoff ligament
ligature lightbulb lightship likeness liking limeade limerick limestone limiter limousine linchpin
linden lineage linguist liniment linkage linkup linocut lioness lipstick liqueur listener listing
literal litigant litigator litterbug liverwort livery living loach loanword lobbyist lobotomy
locality location locator lockdown locknut lockout locksmith lockup locum lodestar lodestone lodging
logarithm logbook loggia logician logjam loincloth loiterer lollipop longboat longbow longhorn
longhouse longing longitude longship loofah lookalike lookbook looker lookout looper loophole looter
lopper loquat lordship lorgnette lorikeet loris lotto lounger lovebird loveseat lowland lowlife
loyalist loyalty lozenge lubber lubricant lugger luminary lummox lunacy lunatic lunchbox luncheon
lunchroom lunchtime lungful lupin lupine lurcher lurker lyceum lychee lychgate lynching lynchpin
lyrebird lyricist macadamia macaque macaron macaroon machete machinist mackerel madhouse madrasa
madrigal maelstrom maestro magazine magician magnate magneto magnifier magnitude magnolia magnum
maharaja maharajah mahogany mailbag mailer mailing mailroom mailshot mainframe mainland mainsail
mainstay majesty majorette majority makeover makeup making malady malamute malaprop mallard mallow
mammogram manatee mandala mandarin mandible mandolin mandrake mandrel mandrill mangrove manhole
manhunt manifesto manifold manikin mannequin mannerism mansard manta mantilla mantrap mapmaker
mapper mapping maraca marathon marauder marbler marcher margarine margarita marigold marimba mariner
markdown marketer marking markup marmalade marmoset marquee marquess marquis marquise marriage
marshland marsupial martin martinet martini mascara masher masochist masque masseur masseuse massif
masthead mastiff mastodon matador matchbook matchbox matcher matchup material matinee mattock
mattress maturity mausoleum mauve maven maverick maxi mayday mayfly mayoress maypole mealtime
mealworm meanie meatball mechanic mechanism medalist medallion medallist meddler mediator medicine
medlar meerkat meetup megabit megabyte megahit megalith megaphone megapixel megastar megastore
megaton megawatt melanoma melodrama meltdown membrane memento memoir memorial menagerie menorah
mentality mercenary merchant merger meridian meringue merlin mesquite messenger messiah metalhead
metaphor meteorite meteoroid metronome mezzanine mezzo microbe microbus microchip microcosm
microfilm microgram micron midden midi midland midline midpoint midriff midsize midterm midtown
migraine migrant migration mileage milepost milestone milieu militant military militia milker
milkmaid milkshake milksop milligram milliner millionth millipede millpond millrace millstone mimosa
minaret mincer minder mindset minefield miniature minibar minibike minibus minicab minim minimum
miniskirt ministry minivan minority minster minstrel miscreant misdeed misgiving misnomer missal
missile missive misstep mistral mistress mistrial mixtape mnemonic mobile mobster moccasin mocker
mockery mocktail mockup modal modeler modeller moderator modernist modifier modulator mojito molding
molecule molehill moleskin molester mollusc mollusk momma monarchy monastery moneybag moneybox
mongoose mongrel moniker monocle monograph monolith monologue monoplane monopoly monorail monotone
monoxide monsignor montage monthly monument moocher moonbeam moonrise moonscape moonshot moonstone
moorhen mooring moorland moped moppet moraine moralist morality morass morgue morn moron morpheme
mortality mortgagee mortician mortuary motivator motorbike motorboat motorcade motorcar motorhome
motorist motorway moulding mountain mounting mourner mousepad mouser mousetrap moustache mouthful
mouthwash movement moviegoer mudflap mudflat mudguard mudpack mudpie mudroom mudslide muezzin
muffler mufti mugful mugging mugshot mulberry mullah mullion multipack multiple multiplex multitude
mumbler mummer muncher munchkin muralist murderer murderess musical musician musing musketeer
muskmelon muskrat mustache mustang mutation mutineer mynah mystic mystique mythology naan nabob
nacelle nagger naiad nailbrush nameplate namesake nanogram nanometer napper nappy naptime narcotic
narration narrative narrator national nativity natural naturist naught nautilus navigator nay
naysayer nearside necessity neckband necklace neckline necktie nectarine negation negative negligee
nematode neologism neonate neophyte nestling netbook networker neurotic neutral neutrino neutron
newborn newcomer newel newlywed newsagent newsboy newscast newsfeed newsflash newsgroup newshound
newspaper newsreel newsroom newsstand newton nibbler nicety nightcap nightclub nightgown nighthawk
nightie nightjar nightmare nightspot nihilist nimbus nineteen ninetieth ninny nipper nipple
nitpicker nitrate nitrite nitwit nobody nocturne nodule noggin nominee nonagon nonentity nonprofit
nonsmoker northerly nosebag nosebleed nosegay nostril nostrum notable notary notation notebook
notecard notelet notepad nothing nought novelette novelist novella novelty novena novitiate nub nude
nudist nuisance numbskull numeral numerator numskull nunnery nursemaid nurturer nutcase nuthatch
nutrient nutshell nutter oarlock oast oatcake obelisk obituary objection objective objector oblation
oblique oboist obscenity obscurity observer obsession obstacle obverse ocarina occultist occupancy
occupant occupier oculist oddball oddment odometer odyssey offcut offence offender offense offering
offertory official offshoot ogress oilcan oilcloth oiler oilfield oilseed oilskin ointment oldie
oleander omelette omicron omission omnibus omnivore onesie onlooker onslaught operand operation
operative operator operetta opiate opossum opponent opposite oppressor optician optimist optimizer
orangery orangutan oration oratorio oratory orbital orbiter orchestra ordering orderly ordinal
ordinance ordinate organelle organiser organism organist organizer orgasm orgy orifice original
orthodoxy osteopath ottoman ouster outback outboard outbreak outburst outcast outcrop outfall
outfield outfitter outflow outgoing outgrowth outhouse outlander outlay outlier outlook outrider
outrigger outsider outtake ovation ovenbird overall overbite overcoat overdraft overhead overlord
overpass overseer overshoe oversight overtone overture overview oviduct ovule owlet oxcart oxidant
oxidizer oxtail oxymoron pacemaker pachyderm pacifier pacifist packager packhorse paddler paddock
paean paella pageant pageboy pailful paintbox painting pairing paisley paladin palazzo palisade
palmist palomino palsy pamphlet panacea panama pancreas pandemic panelist panellist panini pannier
panoply panorama panpipe pantheon pantie pantomime pantsuit panty papacy paperback paperboy
paperclip parable parabola paradigm paradise paradox paragon paragraph parakeet paralegal paralytic
paramedic parameter paramour parapet parasite parasol parchment parfait paring parkland parkway
parlour parolee parquet parser parsonage particle parting partisan partita partridge partygoer pasha
passbook passcode passenger passer passerine passkey passport password pastiche pastille pastime
pastoral patchwork patella pathogen pathology pathway patriot patroller patroness paunch pauper
pavement pavilion paving pavlova pawl pawnshop pawpaw payback paycheck payday payload paymaster
payphone payroll payslip paywall peacenik peahen peapod pec pectoral pedagogue pedalo pedant peddler
pedestal pedicure pedigree pediment pedlar pedometer peeling peeper peephole peepshow peerage
peeress peewee pegboard pelmet pelvis penance penchant pendulum peninsula penis penlight pennant
pennon pensioner pentagon pentagram penthouse penumbra peplum pepperoni peptide peregrine perennial
performer perfumer perfumery pergola perimeter periphery periscope perjurer perjury peroxide perp
persimmon persona personage perusal pessimist pesticide petticoat petunia phalanx pharaoh pharmacy
pheasant phenotype pheromone phial philtre phonebook phoney phony phosphate phosphor photocell
physical physician physicist physio physique piazza picador piccolo pickax pickaxe pickerel picketer
picking picnicker picot pictogram pidgin piecrust piercing piggybank pigpen pigskin pigtail
pikestaff pilaster pilchard pileup piling pillbox pillion pimento pimpernel pinafore pinata pinball
pincher pincushion pineapple pinecone pinhead pinhole pinkie pinky pinnacle pinprick pinstripe pinup
pinwheel pipeline pipit pippin pipsqueak piranha pirogue pistachio pitfall pithead pittance pizzeria
placebo placemat placement placenta placer placket plaintiff planer plantain planting plasterer
plateful platelet platen platform platitude platoon platypus playback playbill playbook playboy
playdate playgoer playgroup playhouse playlet playlist playmate playoff playpen playroom playsuit
plaything playtime pleading pleaser plebeian plectrum plenary plenum plodder plosive plotter plucker
plughole plugin plunderer plunger plurality plus plutocrat poacher pock pocketful podcaster poetess
pogrom polarity poleax polecat polemic polestar polisher politico polity pollack polliwog pollock
pollster pollutant polluter polyester polyglot polygraph polymath polymer pomade pomander pomelo
pompadour pompon pontiff pontoon ponytail poolroom poolside poorhouse popgun popinjay poplar poplin
popover poppadom popper populace populist popup porcelain porcupine porker porpoise portable portent
portfolio porthole portico portrait portrayal poseur positive positron possessor possible postbag
postbox postcard postcode posterior postern postie posting posy potbelly potboiler potency potentate
potential potholder pothook potluck potpie potpourri potsherd potshot potty pouf pouffe poultice
pounder pourer powerboat practical praline prankster pratfall preacher preamble precedent precept
precinct precipice precursor predator predictor prefab prefect pregnancy prelate prelim prelude
premier premium prenup prepper prequel presbyter preschool presence presenter preserver president
presser pressing pretence pretender pretense pretext priestess primary primate primitive primrose
primula princess principal principle printing printout prior prioress priority prisoner private
privateer privation privet privy procedure processor proctor procurer prodigal prodigy producer
profanity professor profiler profusion projector prolapse prolog prologue promo promoter promotion
prompter pronghorn pronoun propeller property prophecy proponent proposal proposer protector protege
protester protestor protocol proton protozoan provider province proviso provost prowler pruner
psalter pseudonym psyche psychic psycho ptarmigan publican publicist publisher pueblo puffball
puffer pugilist pullback puller pullet pullout pullover pulsation punchbag punchbowl puncher
punchline punisher punnet punster punter puppeteer purchaser purgative purifier puritan purser
pursuer pursuit purveyor purview pushbike pushcart pushchair pusher pushover pushpin pushup pussycat
pustule putdown puzzler quadrant quadratic quadrille quadruped quagmire quahog qualifier quandary
quango quantity quarterly quartile quarto quatrain quayside quencher quibbler quickie quicksand
quickstep quiff quilter quin quintet quisling quitter quizzer quoit quokka quorum quotation quotient
racecar racehorse racetrack raceway racist racketeer raconteur racoon racquet radiation radiator
radical ragbag ragdoll raglan ragout railcar railhead railing raincloud raincoat raindrop rainfall
rainmaker rainstorm raiser rambler ramekin rampart ranking ranter rapist rapture rarebit raspberry
raster ratepayer rating rational rationale rattan rattler rattrap ravager raver raving reactant
reaction reactor readout reagent realist reamer rearguard reasoner rebellion rebirth rebuttal
receiver reception receptor recession recipient reckoning recliner recluse recorder recording
recovery recruiter rectangle rectifier rectory rectum recycler redaction redbreast redcap redcoat
redeemer redoubt redshift reducer reduction redwood reefer refectory referent referral refiner
refinery reflector reformer reformist refresher refugee regatta regency regicide regimen registrar
registry regular regulator rehearsal rejection rejoinder relation relative relaxant relief reliquary
reminder remission remnant remote remover renderer rendering rendition renegade renewable renewal
renovator repairer repast repayment repeater repellent repertory reporter reprisal reprobate reproof
republic repulsion requester requiem requisite resale rescuer reseller reservist reservoir residence
residency resident residual residue resistor resonance resonator responder response restorer
restraint restroom retailer retainer retardant retention reticule retinue retiree retrial retrieval
retriever returnee reunion reveler reveller revelry revenue reverend reverie reversal reversion
reviewer revision revival revolver revue rhapsody rheostat rhizome rhombus rhymer ribcage rickshaw
ridgeline riding rigger rightist rigmarole rigour ringlet ringside ringtone rioter ripcord ripoff
ripper ripsaw riptide rising risotto rissole rivalry riverbank riverbed riverboat riverside riveter
rivulet roach roadblock roadhouse roadmap roadshow roadside roadster roadway roadwork roamer roaster
robbery rockery rockfall roebuck rollback rollout rollover romantic romper rondo roofer rooftop
rookery roomer roomful roommate rootstock rosary rosebud rosebush rosehip rosewood rostrum rotary
rotation rotator rotter rotunda rouble roughneck roulade roundel rounder roundup roundworm roving
rowan rowboat rowdy rowlock royalist rubbing rubdown ruble rucksack ruckus ruction rudiment ruffian
ruling rumbling ruminant runabout runaround runaway rundown runnel runoff runtime rusher rustic
rustler rutabaga sabbath saboteur sachem sackful sacrament sacrilege sacristy saddlebag saddler
saddlery sadist safehouse sailboard sailboat sailing sailplane salesgirl salesroom salient saltbox
saltine salver salvia samosa samovar sampan sampling sanctuary sanctum sandbank sandbar sander
sandlot sandpiper sandpit sandstone sandstorm sanitizer sapling sapper sapphire sarcasm sarcoma
satellite satirist satsuma saucepan savanna savannah saveloy saving saviour savory savoury sawhorse
sawmill sawyer saxophone scabbard scalawag scallion scallywag scalpel scalper scammer scandal
scapula scarcity scarecrow scavenger scenario scepter sceptic sceptre scheduler schematic schemer
scherzo schism schmuck schnauzer schnitzel schoolbag schoolboy schoolday schooner scientist scimitar
scintilla scoffer scofflaw scolding sconce scoopful scorcher scorecard scoreline scorpion scoundrel
scourer scow scrambler scrapbook scrapheap scraping scrapper scrapyard scratcher screamer screed
screener screening screwball scribbler scrim scrimmage scripture scrivener scrollbar scrooge scrotum
scrounger scrubber scruff scrunchie sculler scullery sculptor seabird seaboard seacoast seafarer
seafloor seafront seahorse sealant sealer sealskin seance seaplane seaport searcher seascape
seashell seashore seaside seasoning seatback seatbelt seatmate seawall seaway secession seconder
secretary secretion security sedation sedative sediment seducer seduction seedbed seeder seedling
seedpod seizure selection selector selfie selloff sellout selvage selvedge semester semicolon
semifinal seminar seminary semitone senator sendoff senora senorita sensation sensei sentiment
sentinel sepal separator septet septum sepulcher sepulchre sequencer sequoia seraglio seraph
sergeant serial serration serviette serving servo setback settler seventeen severance severity
sexist sextant sextuplet sexuality shading shah shakedown shakeout shakeup shallot shallow shamrock
shandy shaper sharer sharpener shaving shawlette shearer shearling shebang shedder sheepdog
sheepfold sheepskin sheikh shekel sherbet shifter shilling shinbone shindig shiner shipload shipmate
shipment shipowner shipper shipyard shirker shirttail shocker shockwave shoebox shoelace shoemaker
shoeshine shoetree shogun shooting shootout shopfront shorebird shoreline shortage shortcake
shortcut shortener shortfall shorthorn shortstop shortwave shorty shotgun shouter shovelful showdown
showgirl showing showoff showpiece showplace showroom shredder shrike shrubbery shuffler shutdown
shutoff shutout shyster sibilant sickbay sickbed sickness sickroom sidearm sidebar sideboard
sideburn sidecar sidekick sidelight sideshow sidewalk sidewall siding sifter sighting sightline
sightseer signaler signaller signatory signature signboard signer signifier signing silencer
silicate silicone silkworm simpleton simulator singalong singlet singleton singsong singular
sinkhole sirloin sirocco sitting situation sixpence sixteen sixteenth sixtieth sizzler skeleton
skeptic sketcher sketchpad skillset skimmer skinflint skinhead skittle skivvy skullcap skycap
skydiver skylight skyway slacker slammer slanderer slapshot slasher sleazebag sleepover sleight
slicker slideshow slimmer slingback slinger slingshot slipcase slipcover slipknot slippage slipup
slipway slowcoach slowdown slowpoke slub slugfest sluggard slugger slumlord slurry slushy smacker
smarty smasher smashup smelter smidge smidgen smidgeon smiley smithy smoothie smuggler snakebite
snakeskin snapper snapshot snatcher sneezer sniffer snifter snippet snood snooper snorer snorkeler
snowbank snowbird snowcap snowdrift snowdrop snowfall snowfield snowflake snowline snowshoe
snowstorm snowsuit snuffbox snuffer soaker soapbox sobriquet social socialist socialite sociopath
softball softcover softener softie softwood softy soiree solarium solenoid solicitor soliloquy
solitaire solitude soloist solstice solute solution solvent sombrero somebody sommelier songbird
songbook songster sonogram soother sophist sophistry sophomore soporific sorcerer sorceress sorority
sorter souffle soulmate soundbite sounding sourdough sourpuss southerly southpaw souvenir sovereign
soybean spacebar spaceport spacer spaceship spacesuit spacewalk spacing spadeful spammer spaniel
spanking spanner sparkler sparkplug specialty specific specifier specimen spectacle spectator
specter spectre spectrum speculum speedboat speeder speedster speedup speedway speller spelling
spender sperm spheroid sphincter spillage spillover spillway spinet spinnaker spinneret spinney
spinoff spinster spiritual spitball spitfire spittoon spiv splicer spline splitter spoke sponger
spoonbill spoonful sporran spotter sprayer spreader springbok springer sprinkler sprinter spritzer
sprocket spyglass spyhole spymaster squadron squatter squeaker squealer squeezer squib squirter
stabbing stableboy stacker staffer stagehand staging stainer staircase stairway stairwell stakeout
stalker stallion stalwart stamen stanchion standard standing standoff standout standpipe stapler
stargazer starlet starling starship startup statement stateroom stationer statistic statuette
stature statute stealer steamboat steamship stemmer stenciler stepdad stepmom stepper stepson
steroid stevedore stickler stickpin stickup stiffener stiletto stilt stimulant stingray stinker
stipend stirrer stirrup stitcher stockade stockinet stocking stockist stockpot stockroom stockyard
stoker stoner stopcock stopgap stoplight stopover stoppage stopwatch storeroom storey storybook
storyline stovepipe stovetop stowaway straggler strainer stranger strangler stratagem strategy
streaker streambed streamer streetcar strength stressor stretcher striation stricture stringer
stripling stripper striver stroller strongbox strudel strumpet stuffer stuffing stunner stupidity
sturgeon stutterer stylist subclass subclause subeditor subfloor subfolder subgenre subgroup subhead
submarine submitter subplot subscript subsidy substance substrate subsystem subtext subtlety
subtopic subtotal subtype subunit successor succulent suckling sufferer sugarplum suicide suitcase
sulfate sulfide sulphate sulphide sultana sultanate summation sunbather sunbed sunblock sunbonnet
sunburst sundeck sundress sundry sunflower sunhat sunlamp sunroof sunroom sunscreen sunshade sunspot
suntrap supercar superior supernova superset superstar supplier supporter supremo surfboard surfeit
surplice surplus surrogate surtax surveyor survival survivor suspender suspicion swain swansong
swatter swearword sweatband sweatshop sweatsuit swede sweeper sweeping sweetener sweetie sweetmeat
sweetpea swelling swimsuit swindler swineherd swinger swingset switcher swordtail sycamore sycophant
syllable syllabus syllogism symmetry sympathy symphony symposium synagogue synapse syndrome synergy
synonym synth synthetic syphon tabard tableau tableland tablemat tabletop tabloid tabulator tackler
tactic tactician tadpole tagger tagine tagline tailback tailbone tailcoat tailfin taillight
tailpiece tailpipe tailspin tailwind takeaway takedown takeoff takeout takeover taking talisman
talkie tamarind tamarisk tambour tampon tanager tangent tangerine tankard tankful tannery tantrum
tapestry tapeworm tapper taproom taproot tarantula tarpaulin tarsier tartlet taskbar tasting tattler
tattooist taunter taupe tautology taverna taxicab taximeter taxiway taxonomy taxpayer teabag teacake
teaching teahouse teakettle teammate teamster teardrop tearoom teasel teashop teaspoon teatime
techie technique teenager teether telecom telegram telepath telephoto teleplay telethon telltale
temblor template tempter temptress tenancy tendency tendril tenement tenner tenon tenpin tensor
tentacle tequila terabyte teraflop terminal termite terrapin terrarium terrine territory terrorist
testament testator testicle testimony textbook thatcher theocracy theology theorist therapist
thermal thermos thesaurus thespian thickener thickness thighbone thingy thinner thirteen thirtieth
thorax thousand thrasher threesome thresher threshold thriller throwaway throwback thrower thruster
thruway thumbnail thumbtack thumper thyroid tickler tiddler tidemark tideway tieback tiebreak tiepin
tightrope tightwad tigress tiki tiler timeframe timeline timeout timepiece timescale timeshare
timeslot timestamp timing tincture tinderbox tinkerer tinsmith tipi tipoff tipper tippet tippler
tipster titbit toadstool toastie tobacco toddler toecap toehold toenail toiler toiletry tolerance
tollbooth tollgate tollhouse tollway tombola tombstone tomogram tonality tonnage tonsure toolbar
toolbox toolkit toolmaker toolshed toothache toothpick topcoat topiary topknot topology topping
topsail topside topsoil toque toreador tormentor torrent torte tortilla tortoise torturer tosser
tossup totality touchdown touchline touchpad toughener toughie tourer tourney towbar towelette
towline townhouse townie township towpath towrope toymaker toyshop tracery trachea tracing trackball
trackpad tracksuit trackway tradeoff tradition tragedian trailhead trainee trainload traitor tramcar
tramline tramway tranche transept transient transom trapdoor trapeze trapezium trapezoid trashcan
traveler traveller traversal travesty trawler treachery treadmill treasurer treasury treatise
treatment treehouse treeline treetop trefoil trekker trencher trestle triangle triathlon tribunal
tribune tributary trickster tricolor tricolour tricycle trident trier trilby trillion trilobite
trilogy trimaran trimester trimmer trimming trinity triplet tripper tripwire trireme troika trombone
troopship trotter trouncing trouper trouser trousseau truckload truffle trumpeter truncheon trustee
tryout tryst tsarina tubful tuffet tugboat tumour tumult tuneup tuning turbofan turbojet turboprop
turbot turncoat turner turning turnkey turnoff turnout turnover turnpike turnstile turntable tussock
tutorial tween tweeter twelfth twentieth twerp twirler twosome typeface tyranny ultimatum umbrella
umlaut underarm undercoat underdog undergrad underlay underling underpass underside undertone
undertow underwire undoing unguent unicycle unifier unionist unitard universal universe unknown
untruth upbeat upcharge updater updraft upheaval upholder upland uplink uploader upper uppercut
upright uprising upside upsilon upstart upstroke upsurge upswing uptick urbanite urethra urinal
urologist username usherette usurer usurper utterance uvula vacancy vagabond vagary vagina vagrant
valance valence valentine validator valuable valuation valuer vanguard vantage vaper vaporizer
vapour variable variance variation varietal varlet varmint varsity vasectomy vaulter vegetable
veggie veld velocity velodrome velour vendetta ventricle verandah verbena verifier verity vernier
verruca vertical vesicle vestibule vestige vestment vestry viaduct vibration vibrato vibrator
vicarage viceroy vicinity vicuna videodisc viewing viewpoint vigilante vignette villager villainy
vineyard vintner violation violator violinist violist virago virgin virtuoso visage viscosity
viscount vise visionary visitant visual vlogger vocalist vocation vocative voicemail voiceover
volcano voucher voyager voyeur vulgarity vulva wagtail waistband waistcoat waistline waitlist wakeup
walkabout walkout walkover wallchart walleye wanderer wannabe warbler wardrobe wardroom warhead
warhorse warlock warlord warmer warmonger warmup warpath warplane warranty warship warthog washbag
washbasin washboard washbowl washcloth washout washroom washstand washtub wasteland waster wastrel
watchband watchdog watchword waterbed waterbird waterfall waterhole waterline watermill watershed
waterside waterway wattage wattle waveband waveform wavelet waxwing waxwork wayfarer waypoint
wayside weakling weakness webcam webcast webinar weblog webmaster webpage weeder weekender weekly
weeknight weenie weeper weigher weighting weirdo welcomer wellhead wellie welly westerly western
westerner wetland wetsuit whacker whaleboat whammy wheelbase wheeler wheelie whetstone whiner
whinger whiplash whippet whipping whirligig whirlpool whirlwind whiskey whisperer whistler whit
whitecap whitener whiteout whodunit whoopee whopper widgeon widower wielder wiener wigeon wildcard
wildfire windbag windbreak windchill winder windfall windlass windpipe windsock windstorm windup
wineglass winemaker wineskin winger wingspan wingtip winning wipeout wiseacre wishbone wishlist
wisteria wold wolfhound wolverine womanizer woodblock woodchuck woodcock woodcut woodland woodlot
woodpile woodshed woodwind woodworm wooer woofer woolen woollen woolly wordbook wording wordsmith
workbag workbench workbook workbox workday workflow workforce workgroup workhorse workhouse working
workload workmate workplace workroom worksheet workshop worksite workspace worktable worktop
workweek worldview wormhole worrier worrywart worshiper worsted wort wrangler wrapping wrecker
wrestler wright wringer wristband writ writeup wrongdoer wuss wussy xylophone yahoo yardage yardarm
yardstick yarmulke yarnover yea yearbook yearling yearning yeller yeshiva yesterday yob yodeler
yodeller yoghurt youngster yuppie zapper zee zeppelin zester ziggurat zillion zinger zipline
zookeeper zoologist zucchini
