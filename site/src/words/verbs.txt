abandon abase abash abate abet+ abhor+ abide abolish abort abound absorb abuse abut+ accept accuse
ace ache achieve acquire act adapt add address adhere adjust admire admit+ adopt adore adorn advance
advise affect affirm afford age agitate agree aid ail aim air alarm alert align allay allege allot+
allow allude ally alter amass amaze amble amend amount amplify amuse analyze anchor anger angle
animate annoy annul+ anoint answer ape appeal appear appease append applaud apply appoint approve
arc arch argue arm arouse arrange arrest arrive ascend ash ask aspire assault assay assert assess
assign assist assume assure atone attach attack attain attempt attend attest attract audit augur
avail avenge aver+ average avert avoid avow await awaken award awe axe baa babble back baffle bag
bail bait bake balance bale balk ball ban band bang banish bank banter bar bare bargain barge bark
barter base bash bask baste bat batch bate bathe batter battle bawl beach bead beam beckon bed beep
befit+ beg beguile behave belay belch belie believe bellow belong belt benefit bestow betray bevel
bias bicker bide bike bilk bill bin binge bisect blab blame blanch blank blare blast blaze bleach
bleat bleep blend bless blight blind blink blister blitz bloat block blog bloom blot blotch bluff
blunder blunt blur blurt blush board boast boat bob bode bog boggle boil bolster bolt bomb bond bone
bonk boo book boom boost boot bop border bore borrow boss botch bother bottle bounce bound bow bowl
box brace brag braid braise brake branch brand brave brawl bray breach breathe brew bribe bridge
brief brim bristle broach broaden broil brood brown browse bruise brush bubble buck buckle bud budge
budget buff buffer bug bulge bully bumble bump bunch bundle bungle bunt buoy burble burden burn burp
burrow bury busk bust busy butt butter button buzz cache cackle cage cajole cake call calm camp
cancel cane canter cap capture care caress carp carry cart carve case cash cater caulk cause caution
cave cease cede cement censor center centre certify chafe chain chair chalk chance change chant chap
char charge charm chart chase chat chatter cheat check cheep cheer cherish chew chide chill chime
chip chirp choke chomp chop chortle chuck chuckle chug chum churn circle cite clack claim clam clamp
clang clank clap clarify clash clasp class clatter claw clean cleanse clear cleave clench click
climb clinch clink clip cloak clock clog clomp clone clop close clot clothe cloud clout cloy club
cluck clump clunk clutch clutter coach coal coast coat coax cock coddle code coerce cohere coil coin
collect collide color colour comb combat combine comfort command comment commit+ commute compare
compel+ compete compile comply compose compute con conceal concede concern concur+ condemn conduct
confer+ confess confide confine confirm conform confuse conjure connect conquer consent consist
console consult consume contact contain contend content control+ convene convert convey convict coo
cook cool coop cop cope copy core cork correct corrupt cough count couple court cover covet cow
cower cowl crab crack crackle craft cram cramp crane crank crash crave crawl creak cream create
credit crest crew crimp cringe crinkle croak crochet croon crop cross crouch crow crowd crown cruise
crumble crumple crunch crush cry cube cuddle cue cuff cull cup curb curdle cure curl curse curve
cuss cycle dab dabble dally dam damage damn damp dampen dance dangle dapple dare darken darn dart
dash date daub daunt dawdle dawn daze dazzle deaden deafen debate debug+ debunk debut decant decay
deceive decide deck declare decline decode decree decry deduce deduct deem deepen deface default
defeat defend defer+ define deflate deflect deform defrost defuse defy deign delay delete delight
deliver delude delve demand demote demur+ denote dent deny depart depend depict deploy deport depose
deprive derail deride derive descend desert deserve design desire despair despise destroy detach
detail detain detect deter+ detest detour devalue develop devise devote devour dial dice dictate die
diet differ diffuse digest dilate dilute din dine ding dip direct dirty disable disarm discard
discern discuss disgust dish dislike dismay dismiss disobey disown dispel+ display dispose dispute
disrupt distil+ distort disturb ditch dither diverge divert divide divorce dock dodge doff dog dole
don donate doom dose dot dote double doubt douse down dowse doze draft drag drain drape drawl dread
dream dredge drench dress dribble drift drill drip drizzle drone drool droop drop drown drub drug
drum dry dub duck duel dull dump dunk dupe dust dwindle dye earn ease ebb eddy edge edit educate egg
eject eke elate elbow elect elevate elide elope elude email embark embed+ embody embrace emend
emerge emit+ emote employ empty emulate enable enact encase enchant enclose encode end endear
endorse endow endure enforce engage engrave engulf enhance enjoy enlarge enlist enrage enrich enroll
ensue ensure entail enter entice entitle entwine envy equal equate equip+ erase erect erode err
erupt escape escort espy esteem etch evade even evict evince evoke evolve exact exalt examine exceed
excel+ excite exclaim exclude excuse execute exempt exert exhale exhaust exhibit exile exist exit
expand expect expel+ expend expire explain explode exploit explore export expose express extend
extol+ extract exude exult eye face fade fail faint fake falter fan fancy fare farm fast fasten
fatten fault favor favour fawn fax faze fear feast feign feint fell felt fence fend ferment ferry
fester fetch feud fib fiddle fidget field figure filch file fill fillet film filter finance fine
finger finish fire firm fish fit fix fizz fizzle flag flail flake flame flank flap flare flash
flatten flatter flaunt flavor flay flesh flex flick flicker flinch flip flirt flit float flock flog
flood floor flop floss flounce flout flow flower flub fluff flunk flush flutter foal foam focus fog
foil foist fold follow fool foot forage force ford forge fork form foster foul found frame fray free
fret frisk frost froth frown fry fudge fuel fulfill fumble fume fund furl furnish fuse fuss fuzz gab
gad gag gain gall gallop gamble game gang gape garble garden gargle gash gasp gate gather gauge gawk
gawp gaze gear gel geld gibe gift giggle gild gird glance glare glaze gleam glean glide glimpse
glint glisten glitter gloat gloss glow glue glug glut gnarl gnash gnaw goad gobble goggle golf goof
gore gorge gossip gouge govern grab grace grade graft grant grapple grasp grate graze grease greet
grieve grill grimace grin grip gripe grit groan groom groove grope ground group grovel growl grub
grumble grunt guard guess guide gulp gum gun gurgle gush gust gut guzzle gyrate hack haggle hail
halt halve ham hammer hamper hand handle happen harass harden hare hark harm harness harp harry
harvest hash hassle hasten hatch hate haul haunt hawk head heal heap heat heave heckle hedge heed
heel heft help hem herd hew hex hie hijack hike hinder hinge hint hire hiss hitch hive hoard hoax
hobble hock hoe hog hoist hole holler hollow home hone honk honor honour hood hoof hook hoot hop
hope hose host hound house hover howl huddle huff hug hum humble humor hunch hunger hunt hurdle hurl
hurry hurtle hush husk hustle hype ice idle ignite ignore imagine imbibe imbue imitate immerse
impact impair impale impart impede impel+ implore imply import impose impress imprint improve inch
incite incline include incur+ indent induce indulge infect infer+ infest inflate inflict inform
infuse ingest inhabit inhale inherit inject injure ink inquire insert insist inspect inspire install
insult insure intend inter+ invade invent invert invest invite invoke involve irk iron isolate issue
itch iterate jab jabber jack jade jail jam jangle jar jaw jazz jeer jell jerk jest jet jib jibe jig
jiggle jilt jingle jive jog join joke jolt jostle jot joust judge juggle jumble jump junk justify
jut keel key kick kid kill kindle kiss kit knead knee knit knock knot label labor lace lack lag lamb
lament land lap lapse lard lash last latch lather laud laugh launch lavish layer laze leach leaf
leak lean leap learn lease leash leer lessen level levy libel license lick lie lift light lighten
like liken lilt lime limit limp line linger link lisp list listen litter live liven load loaf loan
loathe lob lobby locate lock lodge loft log loiter loll long look loom loop loosen loot lop lope
lord lounge love lower luck lug lull lump lunge lurch lure lurk lust madden magnify mail maim man
manage mangle map mar march mark market maroon marry marvel mash mask mass massage master match mate
matter mature maul max meander measure meddle meld mellow melt menace mend mention meow merge merit
mesh mess mete mew mewl miff migrate milk mill mime mince mind mine mingle mint mire mirror miss
mist misuse mix moan mob mock model modify mold molt moo moon moor moot mop mope morph mould moult
mount mourn mouth move mow muck muddle muff muffle mug mulch mull mumble munch murder murmur muse
mush muss muster mutate mute mutter muzzle nab nag nail name nap narrate narrow near need negate
neglect neigh nest nestle net nibble nick nip nix nod nose nosh notch note notice notify nourish
nudge nuke numb number nurse nurture nut nuzzle obey object oblige obscure observe obsess obtain
occupy occur+ offend offer ogle oil oink okay omit+ ooze open operate opine oppose opt orbit ordain
order orient oust outlast outlive outwit+ overlap+ owe own pace pacify pack pad paddle page pain
paint pair pal pale pamper pan pant paper parade parch pardon pare park parry parse part party pass
paste pat patch patent patrol+ patter pause pave paw pawn peak peal peck pedal peddle peek peel peep
peer peeve peg pelt pen pep perch perform perish perk perm permit+ perplex persist peruse pester pet
phase phone pick pickle piece pierce pig pile pilfer pilot pin pinch pine ping pipe pique pit pitch
pity pivot place plait plan plane plank plant plaster plate play plead please pleat pledge plod
plonk plop plot plough plow pluck plug plumb plume plummet plump plunder plunge plunk ply poach pod
point poise poison poke pole police polish poll pollute ponder pool poop pop pore portray pose posit
possess post pot pounce pound pour pout powder power praise prance prank pray preach precede predict
preen preface prefer+ prep prepare present press presume pretend prevail prevent preview prey price
prick pride prime primp print prize probe proceed process procure prod produce profit prolong
promise promote prompt prop propel+ propose prosper protect protest prove provide provoke prowl
prune pry publish pucker puddle puff pull pulp pulse pummel pump pun punch punish punt purge purify
purl purr pursue push putt puzzle quack quaff quake qualify quarrel quash quaver quell quench query
quest queue quibble quicken quiet quilt quip quiver quote race rack radiate raffle raft rage raid
rail rain raise rake rally ram ramble ramp ranch range rank ransom rant rap rasp rat rate ratify
rattle ravage rave ravel raze reach react ready realize ream reap rear rearm reason rebel+ reboot
rebound rebuff rebuke rebut+ recall recant recede receive recite reckon reclaim recline recoil
record recount recover recruit recur+ recycle redeem reduce reef reek reel refer+ refill refine
refit+ reflect reform refract refrain refresh refuel refund refuse refute regain regard regret+
reheat reign rein reject rejoice rejoin relate relax relay release relent relieve relish relive
reload rely remain remark remind remit+ remix remove rename render renew rent reopen reorder repair
repeal repeat repel+ repent replace replay reply report repose request require rescue resent reserve
reside resign resist resize resolve resort respect respond rest restart restore resume retail retain
retire retort retrace retreat retry return reunite reuse rev revamp reveal revel revere reverse
revert review revise revive revoke revolt revolve reward rework rhyme rib ridge riff riffle rifle
rig rile rim ring rinse riot rip ripen ripple risk rival rivet roam roar roast rob robe rock roil
roll romp roof room roost root rope rot rotate round rouse rout route rove row rub rue ruffle ruin
rule rumble rummage rumple rush rust rustle rut sack sadden saddle sag sail sally salt salute
salvage sample sand sap sass sate satisfy sauce saunter save savor saw scab scald scale scalp scam
scamper scan scar scare scatter scent scheme scoff scold scoop scoot scope scorch score scorn scour
scout scowl scram scrap scrape scratch scrawl scream screech screen screw scroll scrub scud scuff
scuffle scurry scuttle seal seam sear search season seat secede secure sedate seed seem seep seethe
seize select sense serve settle sever sew sex shade shadow shame shape share sharpen shatter shave
shear shell shelter shelve shield shift shimmer shine ship shirk shiver shock shoo shop short
shorten shout shove shovel show shower shred shriek shroud shrug shuck shudder shuffle shun shunt
shush shy sicken side sidle sieve sift sigh sight sign signal silence silt simmer sin single sip
sire site size sizzle skate sketch skew ski skid skim skimp skin skip skirt skulk slack slake slam
slant slap slash slate slave sled slew slice slick slim slime slip slither slog slop slope slosh
slot slouch slow slug slum slumber slump slur slurp smack smart smash smear smell smelt smile smirk
smock smoke smooth smother smudge smuggle snack snag snake snap snare snarl snatch sneak sneer
sneeze sniff snip snipe snitch snoop snooze snore snort snow snub snuff snuggle soak soap soar sob
sock soften soil sole solo solve soothe sop sort sound sour sow space spam span spank spar spare
spark sparkle spat spawn spay spear specify spell spew spice spike spill spiral spite splash splat
splay splice spoil sponsor spook spool spoon sport spot spout sprain sprawl spray sprint sprout spur
spurn spurt spy squall square squash squat squawk squeak squeal squeeze squint squirm squirt squish
stab stack staff stage stagger stain stake stalk stall stammer stamp staple star stare start startle
starve stash state stay steady steam steep steer stem step stew stiffen stifle still stir stitch
stock stoke stomp stone stoop stop store storm stow strain strand strap stray streak stream stress
stretch strew strip stripe stroke stroll strum strut stub stud study stuff stumble stump stun stunt
style sub subdue submit+ succeed suck sue suffer suffice suggest suit sulk sum summon sun sup supply
support suppose surf surge surpass survey survive suspect suspend sustain swab swag swagger swallow
swamp swap swarm swat sway sweat sweeten swell swerve swig swill swindle swipe swirl swish switch
swivel swoon swoop sync table tack tackle tag tail taint talk tally tame tamp tamper tan tangle tank
tap
tape taper tar target tarnish tarry task taste tat tattle tattoo taunt tax taxi team tease tee teem
teeter temper tempt tend tender tense tent term terrify test testify tether text thank thatch thaw
theme thicken thin thirst thrash thread thrill thrive throb thrum thud thumb thump thunder thwart
tick tickle tidy tie tighten tile till tilt time tin tingle tinker tinkle tint tip tiptoe tire tithe
title toast toddle toe toggle toil toll tone tool toot top topple torment toss tot total tote totter
touch tour tousle tout tow towel tower toy trace track trade trail train tramp trample transit trap
trash travel trawl treat trek tremble trend trick trickle trifle trigger trill trim trip triple
triumph troop trot trouble truck trudge trump trundle truss trust try tuck tuft tug tumble tune turn
tussle tut tutor twang tweak tweet twiddle twin twine twinge twinkle twirl twist twitch twitter type
unbar+ unbolt unbox uncap+ unclog+ uncoil uncork uncover uncurl unearth unfold unfurl unhook unify
unite unlace unleash unload unlock unmask unpack unpick unpin+ unplug+ unravel unroll unseal unseat
untie unveil unwrap+ unzip+ update upend upgrade uplift upload uproot urge use usher usurp utter
vacate value vamp vanish varnish vary vault veer veil vein vend vent verge verify vest vet vex
vibrate vie view violate visit voice void vote vouch vow voyage wad waddle wade waft wag wage wager
waggle wail wait waive waken walk wall wallop wallow waltz wander wane want war warble ward warm
warn warp wash waste watch water wave waver wax weaken wean weary weave web wed wedge weed weigh
welcome weld well wend wet whack wheel wheeze whet whiff whimper whine whinny whip whir whirl whisk
whisper whistle whiten whittle whoop widen wield wiggle will wilt wince winch wing wink wipe wire
wish wither wobble wolf wonder woo woof word work worm worry worsen worship wound wow wrangle wrap
wreak wreck wrench wrest wrestle wriggle wrinkle wrong yak yank yap yaw yawn yearn yell yelp yield
yip yodel yoke yowl zag zap zero zest zig zigzag+ zing zip zone zoom
