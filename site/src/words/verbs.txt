abandon abase abash abate abet+ abhor+ abide abolish abort abound absorb abuse abut+ accept accuse
ace ache achieve acquire act adapt add address adhere adjust admire admit+ adopt adore adorn advance
advise affect affirm afford age agitate agree aid ail aim air alarm alert align allay allege allot+
allow allude ally alter amass amaze amble amend amount amplify amuse analyze anchor anger angle
animate annoy annul+ anoint answer ape appeal appear appease append applaud apply appoint approve
arc arch argue arm arouse arrange arrest arrive ascend ash ask aspire assault assay assert assess
assign assist assume assure atone attach attack attain attempt attend attest attract audit augur
avail avenge aver+ average avert avoid avow await awaken award awe axe baa babble back baffle bag
bail bait bake balance bale balk ball ban band bang banish bank banter bar bare bargain barge bark
barter base bash bask baste bat batch bate bathe batter battle bawl beach bead beam beckon bed beep
befit+ beg beguile behave belay belch belie believe bellow belong belt benefit bestow betray bevel
bias bicker bide bike bilk bill bin binge bisect blab blame blanch blank blare blast blaze bleach
bleat bleep blend bless blight blind blink blister blitz bloat block blog bloom blot blotch bluff
blunder blunt blur blurt blush board boast boat bob bode bog boggle boil bolster bolt bomb bond bone
bonk boo book boom boost boot bop border bore borrow boss botch bother bottle bounce bound bow bowl
box brace brag braid braise brake branch brand brave brawl bray breach breathe brew bribe bridge
brief brim bristle broach broaden broil brood brown browse bruise brush bubble buck buckle bud budge
budget buff buffer bug bulge bully bumble bump bunch bundle bungle bunt buoy burble burden burn burp
burrow bury busk bust busy butt butter button buzz cache cackle cage cajole cake call calm camp
cancel cane canter cap capture care caress carp carry cart carve case cash cater caulk cause caution
cave cease cede cement censor center centre certify chafe chain chair chalk chance change chant chap
char charge charm chart chase chat chatter cheat check cheep cheer cherish chew chide chill chime
chip chirp choke chomp chop chortle chuck chuckle chug chum churn circle cite clack claim clam clamp
clang clank clap clarify clash clasp class clatter claw clean cleanse clear cleave clench click
climb clinch clink clip cloak clock clog clomp clone clop close clot clothe cloud clout cloy club
cluck clump clunk clutch clutter coach coal coast coat coax cock coddle code coerce cohere coil coin
collect collide color colour comb combat combine comfort command comment commit+ commute compare
compel+ compete compile comply compose compute con conceal concede concern concur+ condemn conduct
confer+ confess confide confine confirm conform confuse conjure connect conquer consent consist
console consult consume contact contain contend content control+ convene convert convey convict coo
cook cool coop cop cope copy core cork correct corrupt cough count couple court cover covet cow
cower cowl crab crack crackle craft cram cramp crane crank crash crave crawl creak cream create
credit crest crew crimp cringe crinkle croak crochet croon crop cross crouch crow crowd crown cruise
crumble crumple crunch crush cry cube cuddle cue cuff cull cup curb curdle cure curl curse curve
cuss cycle dab dabble dally dam damage damn damp dampen dance dangle dapple dare darken darn dart
dash date daub daunt dawdle dawn daze dazzle deaden deafen debate debug+ debunk debut decant decay
deceive decide deck declare decline decode decree decry deduce deduct deem deepen deface default
defeat defend defer+ define deflate deflect deform defrost defuse defy deign delay delete delight
deliver delude delve demand demote demur+ denote dent deny depart depend depict deploy deport depose
deprive derail deride derive descend desert deserve design desire despair despise destroy detach
detail detain detect deter+ detest detour devalue develop devise devote devour dial dice dictate die
diet differ diffuse digest dilate dilute din dine ding dip direct dirty disable disarm discard
discern discuss disgust dish dislike dismay dismiss disobey disown dispel+ display dispose dispute
disrupt distil+ distort disturb ditch dither diverge divert divide divorce dock dodge doff dog dole
don donate doom dose dot dote double doubt douse down dowse doze draft drag drain drape drawl dread
dream dredge drench dress dribble drift drill drip drizzle drone drool droop drop drown drub drug
drum dry dub duck duel dull dump dunk dupe dust dwindle dye earn ease ebb eddy edge edit educate egg
eject eke elate elbow elect elevate elide elope elude email embark embed+ embody embrace emend
emerge emit+ emote employ empty emulate enable enact encase enchant enclose encode end endear
endorse endow endure enforce engage engrave engulf enhance enjoy enlarge enlist enrage enrich enroll
ensue ensure entail enter entice entitle entwine envy equal equate equip+ erase erect erode err
erupt escape escort espy esteem etch evade even evict evince evoke evolve exact exalt examine exceed
excel+ excite exclaim exclude excuse execute exempt exert exhale exhaust exhibit exile exist exit
expand expect expel+ expend expire explain explode exploit explore export expose express extend
extol+ extract exude exult eye face fade fail faint fake falter fan fancy fare farm fast fasten
fatten fault favor favour fawn fax faze fear feast feign feint fell felt fence fend ferment ferry
fester fetch feud fib fiddle fidget field figure filch file fill fillet film filter finance fine
finger finish fire firm fish fit fix fizz fizzle flag flail flake flame flank flap flare flash
flatten flatter flaunt flavor flay flesh flex flick flicker flinch flip flirt flit float flock flog
flood floor flop floss flounce flout flow flower flub fluff flunk flush flutter foal foam focus fog
foil foist fold follow fool foot forage force ford forge fork form foster foul found frame fray free
fret frisk frost froth frown fry fudge fuel fulfill fumble fume fund furl furnish fuse fuss fuzz gab
gad gag gain gall gallop gamble game gang gape garble garden gargle gash gasp gate gather gauge gawk
gawp gaze gear gel geld gibe gift giggle gild gird glance glare glaze gleam glean glide glimpse
glint glisten glitter gloat gloss glow glue glug glut gnarl gnash gnaw goad gobble goggle golf goof
gore gorge gossip gouge govern grab grace grade graft grant grapple grasp grate graze grease greet
grieve grill grimace grin grip gripe grit groan groom groove grope ground group grovel growl grub
grumble grunt guard guess guide gulp gum gun gurgle gush gust gut guzzle gyrate hack haggle hail
halt halve ham hammer hamper hand handle happen harass harden hare hark harm harness harp harry
harvest hash hassle hasten hatch hate haul haunt hawk head heal heap heat heave heckle hedge heed
heel heft help hem herd hew hex hie hijack hike hinder hinge hint hire hiss hitch hive hoard hoax
hobble hock hoe hog hoist hole holler hollow home hone honk honor honour hood hoof hook hoot hop
hope hose host hound house hover howl huddle huff hug hum humble humor hunch hunger hunt hurdle hurl
hurry hurtle hush husk hustle hype ice idle ignite ignore imagine imbibe imbue imitate immerse
impact impair impale impart impede impel+ implore imply import impose impress imprint improve inch
incite incline include incur+ indent induce indulge infect infer+ infest inflate inflict inform
infuse ingest inhabit inhale inherit inject injure ink inquire insert insist inspect inspire install
insult insure intend inter+ invade invent invert invest invite invoke involve irk iron isolate issue
itch iterate jab jabber jack jade jail jam jangle jar jaw jazz jeer jell jerk jest jet jib jibe jig
jiggle jilt jingle jive jog join joke jolt jostle jot joust judge juggle jumble jump junk justify
jut keel key kick kid kill kindle kiss kit knead knee knit knock knot label labor lace lack lag lamb
lament land lap lapse lard lash last latch lather laud laugh launch lavish layer laze leach leaf
leak lean leap learn lease leash leer lessen level levy libel license lick lie lift light lighten
like liken lilt lime limit limp line linger link lisp list listen litter live liven load loaf loan
loathe lob lobby locate lock lodge loft log loiter loll long look loom loop loosen loot lop lope
lord lounge love lower luck lug lull lump lunge lurch lure lurk lust madden magnify mail maim man
manage mangle map mar march mark market maroon marry marvel mash mask mass massage master match mate
matter mature maul max meander measure meddle meld mellow melt menace mend mention meow merge merit
mesh mess mete mew mewl miff migrate milk mill mime mince mind mine mingle mint mire mirror miss
mist misuse mix moan mob mock model modify mold molt moo moon moor moot mop mope morph mould moult
mount mourn mouth move mow muck muddle muff muffle mug mulch mull mumble munch murder murmur muse
mush muss muster mutate mute mutter muzzle nab nag nail name nap narrate narrow near need negate
neglect neigh nest nestle net nibble nick nip nix nod nose nosh notch note notice notify nourish
nudge nuke numb number nurse nurture nut nuzzle obey object oblige obscure observe obsess obtain
occupy occur+ offend offer ogle oil oink okay omit+ ooze open operate opine oppose opt orbit ordain
order orient oust outlast outlive outwit+ overlap+ owe own pace pacify pack pad paddle page pain
paint pair pal pale pamper pan pant paper parade parch pardon pare park parry parse part party pass
paste pat patch patent patrol+ patter pause pave paw pawn peak peal peck pedal peddle peek peel peep
peer peeve peg pelt pen pep perch perform perish perk perm permit+ perplex persist peruse pester pet
phase phone pick pickle piece pierce pig pile pilfer pilot pin pinch pine ping pipe pique pit pitch
pity pivot place plait plan plane plank plant plaster plate play plead please pleat pledge plod
plonk plop plot plough plow pluck plug plumb plume plummet plump plunder plunge plunk ply poach pod
point poise poison poke pole police polish poll pollute ponder pool poop pop pore portray pose posit
possess post pot pounce pound pour pout powder power praise prance prank pray preach precede predict
preen preface prefer+ prep prepare present press presume pretend prevail prevent preview prey price
prick pride prime primp print prize probe proceed process procure prod produce profit prolong
promise promote prompt prop propel+ propose prosper protect protest prove provide provoke prowl
prune pry publish pucker puddle puff pull pulp pulse pummel pump pun punch punish punt purge purify
purl purr pursue push putt puzzle quack quaff quake qualify quarrel quash quaver quell quench query
quest queue quibble quicken quiet quilt quip quiver quote race rack radiate raffle raft rage raid
rail rain raise rake rally ram ramble ramp ranch range rank ransom rant rap rasp rat rate ratify
rattle ravage rave ravel raze reach react ready realize ream reap rear rearm reason rebel+ reboot
rebound rebuff rebuke rebut+ recall recant recede receive recite reckon reclaim recline recoil
record recount recover recruit recur+ recycle redeem reduce reef reek reel refer+ refill refine
refit+ reflect reform refract refrain refresh refuel refund refuse refute regain regard regret+
reheat reign rein reject rejoice rejoin relate relax relay release relent relieve relish relive
reload rely remain remark remind remit+ remix remove rename render renew rent reopen reorder repair
repeal repeat repel+ repent replace replay reply report repose request require rescue resent reserve
reside resign resist resize resolve resort respect respond rest restart restore resume retail retain
retire retort retrace retreat retry return reunite reuse rev revamp reveal revel revere reverse
revert review revise revive revoke revolt revolve reward rework rhyme rib ridge riff riffle rifle
rig rile rim ring rinse riot rip ripen ripple risk rival rivet roam roar roast rob robe rock roil
roll romp roof room roost root rope rot rotate round rouse rout route rove row rub rue ruffle ruin
rule rumble rummage rumple rush rust rustle rut sack sadden saddle sag sail sally salt salute
salvage sample sand sap sass sate satisfy sauce saunter save savor saw scab scald scale scalp scam
scamper scan scar scare scatter scent scheme scoff scold scoop scoot scope scorch score scorn scour
scout scowl scram scrap scrape scratch scrawl scream screech screen screw scroll scrub scud scuff
scuffle scurry scuttle seal seam sear search season seat secede secure sedate seed seem seep seethe
seize select sense serve settle sever sew sex shade shadow shame shape share sharpen shatter shave
shear shell shelter shelve shield shift shimmer shine ship shirk shiver shock shoo shop short
shorten shout shove shovel show shower shred shriek shroud shrug shuck shudder shuffle shun shunt
shush shy sicken side sidle sieve sift sigh sight sign signal silence silt simmer sin single sip
sire site size sizzle skate sketch skew ski skid skim skimp skin skip skirt skulk slack slake slam
slant slap slash slate slave sled slew slice slick slim slime slip slither slog slop slope slosh
slot slouch slow slug slum slumber slump slur slurp smack smart smash smear smell smelt smile smirk
smock smoke smooth smother smudge smuggle snack snag snake snap snare snarl snatch sneak sneer
sneeze sniff snip snipe snitch snoop snooze snore snort snow snub snuff snuggle soak soap soar sob
sock soften soil sole solo solve soothe sop sort sound sour sow space spam span spank spar spare
spark sparkle spat spawn spay spear specify spell spew spice spike spill spiral spite splash splat
splay splice spoil sponsor spook spool spoon sport spot spout sprain sprawl spray sprint sprout spur
spurn spurt spy squall square squash squat squawk squeak squeal squeeze squint squirm squirt squish
stab stack staff stage stagger stain stake stalk stall stammer stamp staple star stare start startle
starve stash state stay steady steam steep steer stem step stew stiffen stifle still stir stitch
stock stoke stomp stone stoop stop store storm stow strain strand strap stray streak stream stress
stretch strew strip stripe stroke stroll strum strut stub stud study stuff stumble stump stun stunt
style sub subdue submit+ succeed suck sue suffer suffice suggest suit sulk sum summon sun sup supply
support suppose surf surge surpass survey survive suspect suspend sustain swab swag swagger swallow
swamp swap swarm swat sway sweat sweeten swell swerve swig swill swindle swipe swirl swish switch
swivel swoon swoop sync table tack tackle tag tail taint talk tally tame tamp tamper tan tangle tank
tap
tape taper tar target tarnish tarry task taste tat tattle tattoo taunt tax taxi team tease tee teem
teeter temper tempt tend tender tense tent term terrify test testify tether text thank thatch thaw
theme thicken thin thirst thrash thread thrill thrive throb thrum thud thumb thump thunder thwart
tick tickle tidy tie tighten tile till tilt time tin tingle tinker tinkle tint tip tiptoe tire tithe
title toast toddle toe toggle toil toll tone tool toot top topple torment toss tot total tote totter
touch tour tousle tout tow towel tower toy trace track trade trail train tramp trample transit trap
trash travel trawl treat trek tremble trend trick trickle trifle trigger trill trim trip triple
triumph troop trot trouble truck trudge trump trundle truss trust try tuck tuft tug tumble tune turn
tussle tut tutor twang tweak tweet twiddle twin twine twinge twinkle twirl twist twitch twitter type
unbar+ unbolt unbox uncap+ unclog+ uncoil uncork uncover uncurl unearth unfold unfurl unhook unify
unite unlace unleash unload unlock unmask unpack unpick unpin+ unplug+ unravel unroll unseal unseat
untie unveil unwrap+ unzip+ update upend upgrade uplift upload uproot urge use usher usurp utter
vacate value vamp vanish varnish vary vault veer veil vein vend vent verge verify vest vet vex
vibrate vie view violate visit voice void vote vouch vow voyage wad waddle wade waft wag wage wager
waggle wail wait waive waken walk wall wallop wallow waltz wander wane want war warble ward warm
warn warp wash waste watch water wave waver wax weaken wean weary weave web wed wedge weed weigh
welcome weld well wend wet whack wheel wheeze whet whiff whimper whine whinny whip whir whirl whisk
whisper whistle whiten whittle whoop widen wield wiggle will wilt wince winch wing wink wipe wire
wish wither wobble wolf wonder woo woof word work worm worry worsen worship wound wow wrangle wrap
wreak wreck wrench wrest wrestle wriggle wrinkle wrong yak yank yap yaw yawn yearn yell yelp yield
yip yodel yoke yowl zag zap zero zest zig zigzag+ zing zip zone zoom

aah abdicate abduct abominate abrade abridge abscond abseil absent absolve abstain abstract accede
accent access acclaim acclimate accompany accord accost account accredit accrue accustom acquaint
acquiesce acquit+ action activate actuate addict addle adjoin adjourn admonish adsorb adulate
adventure advertise advocate aerate affiliate affix afflict affront aggravate aggregate aggrieve
agonise agonize airbrush airdrop+ airlift airmail alias alienate alight alleviate allocate alloy
allure alternate ambush amortise amortize amp amputate analyse annex annotate announce anodise
anodize ante antedate antique apologise apologize appal+ appall appertain apportion appraise
apprehend apprise approach arbitrate archive armor armour arraign array ascertain ascribe asphalt
aspirate assail assemble assent associate assort assuage astonish astound atomise atomize atrophy
attire attribute attune auction audition augment author authorise authorize autograph automate baby
backcomb backdate backfill backfire backhand backlog+ backpack backpedal backpedal+ backspace
backstab+ backtrack badge badger badmouth balloon ballot bamboozle bandage bandy bankroll bankrupt
banquet baptise baptize barb barbecue barf barrack barrage barrel barrel+ barricade bartend batten
baulk bay bayonet beard beatify beautify bedazzle bedeck bedevil bedevil+ beef beetle befriend
befuddle beggar begrudge behead behoove belabor beleaguer belittle belly bellyache bemoan bemuse
bench benchmark benefit+ bequeath berate bereave berth beseech besiege besmirch best bestir+ betroth
better bevel+ bewail bewilder bewitch bicycle bifurcate billet billow bird birdie birth blabber
black blackball blacken blacklist blackmail blanket blaspheme blather blazon blemish blindfold
blindside blip blob blockade blood bloody blossom blubber bludgeon blue blueprint bluster bobble
bobsled+ bombard boogie bookend bookmark boomerang bootleg+ bootstrap+ booze bottom boycott bracket
brain brainwash brandish brazen breakfast breast breeze brick bridle brighten brine broadside broker
bronze brook brunch brutalise brutalize bucket buddy buffet bugle bulk bulldoze bum bung bunk bunker
burgeon burgle burnish bus butcher buttress bypass cable cadge calcify calculate calibrate calve
campaign cancel+ candy cannon canonise canonize canoodle canopy cant canvass caper capsize captain
caption captivate caravan carbonate card careen career carjack carol carol+ carom carouse carpet
carpool cartoon cartwheel cascade cashier castigate castrate catalog catalogue catalyse catalyze
catapult catcall catnap+ cauterise cauterize cavil cavil+ cavort caw celebrate censure chaff chagrin
challenge champ champion channel channel+ chaperon chaperone charter chasten chastise chauffeur
cheapen checker checkmate chicken chirrup chisel chisel+ chitchat+ chock chorus chow christen chrome
chronicle chuff chunk cinch cipher circulate clamber clamor clamour classify clerk climax clobber
cloister closet clown clue cluster coagulate coalesce coarsen coauthor cobble cocoon codify coexist
cogitate cohabit cohost coif collapse collar collate collude colonise colonize colorise colorize
combust commence commend commingle commune compact compere complain complete compost compound
compress comprise conceive conclude concoct concrete concuss condense condition condole condone
configure conflate conflict confound confront congeal congest conjoin conjugate conk connive connote
conscript conserve consider consign consort conspire constrain constrict construct construe contest
continue contort contour contract contrast contrive converge converse convince convoke convoy
convulse cooperate coppice copyedit copyright cord cordon corkscrew corner corral+ correlate corrode
corrugate corset cosh cosign cosplay cosset cost costar+ costume cotton couch counsel counsel+
counter courier cozy cradle crate crater crayon craze crease cremate creosote crib crick crimson
cripple crisp criticise criticize critique crook crucify crumb crusade crust cudgel culminate
cultivate culture curate curry curtail curtain curtsey curtsy cushion customise customize daydream
deadhead deadlock deadpan+ debar+ debark debase debauch debit debone debrief decamp decease decimate
decipher declaim declutter decompose decorate decouple decoy decrease decrement decrypt dedicate
deed defame defang defecate defect defile defog+ defoliate defraud defray defund degrade degrease
dehydrate deice deify deject delegate delimit delineate delist delouse deluge demarcate demean
demist demo demob+ demolish demonise demonize denigrate denounce denude deodorise deodorize deplane
deplete deplore deposit deprave deprecate depress depute deputise deputize derange descale describe
descry desecrate deselect desiccate designate desist desolate despatch despoil destine determine
dethrone detonate detox detoxify detract devastate deviate devil devil+ devolve diagnose diagram+
dial+ dialogue diaper dicker diddle digitise digitize dignify digress dim diminish dimple disabuse
disagree disallow disappear disarray disavow disband disbar+ disburse discharge disclaim disclose
discolor discolour discomfit discount discourse discover discredit disdain disembark disengage
disfavor disfigure disgorge disgrace disguise dishevel dishevel+ dishonor dishonour disinfect
disinter+ disjoin disjoint dislocate dislodge dismantle dismember dismount disorder disorient
disparage dispatch dispense disperse dispirit displace displease disprove disquiet disregard disrobe
dissect dissemble dissent dissipate dissolve dissuade distance distend distill distract distress
distrust disunite divest divine divulge divvy dizzy doctor document dodder dogleg+ doll dollop dome
domicile dominate domineer doodle dope doss dovetail dowel downgrade download downplay downshift
downsize dragoon dramatise dramatize drivel drivel+ drowse drudge duel+ duet+ dumb dumbfound dummy
duplicate dwarf dynamite earmark earth eavesdrop+ eclipse economise economize edify efface effect
ejaculate elaborate elapse electrify elicit eliminate elongate elucidate emaciate emanate embalm
embattle embellish embezzle embitter emblazon embolden emboss embroider embroil emcee emigrate
empathise empathize emphasise emphasize empower emulsify enamel enamel+ enamor enamour encamp
encipher encircle encompass encore encounter encourage encroach encrust encrypt encumber endanger
endeavor endeavour energise energize enervate enfeeble enfold engender engineer engorge engross
enjoin enlighten enliven enmesh ennoble enquire enrapture enrol+ ensconce enshrine enshroud enslave
ensnare entangle entertain enthral+ enthrall enthrone enthuse entomb entrance entrap+ entreat
entrench entrust enumerate enunciate envelop envisage envision epitomise epitomize equal+ equalise
equalize eradicate escalate eschew espouse essay establish estimate estrange eulogise eulogize
euthanise euthanize evacuate evaluate evaporate evidence excavate excerpt exchange excise excoriate
excrete exculpate execrate exemplify exercise exfoliate exhort exhume exonerate exorcise exorcize
expatiate expedite expense expiate explicate expound expunge expurgate extirpate extort extradite
extricate extrude eyeball fabricate facet factor falsify famish fantasise fantasize farrow fart
fascinate fashion fate father fathom fatigue feather feature federate feminise feminize ferret
fertilise fertilize festoon fete fetter finagle finalise finalize finesse firebomb fishtail fixate
flatline flavour flaw fleck fledge fleece fleet flounder flour flourish fluctuate flummox flurry
fluster flute fob focus+ foment fondle footnote foray foreclose forest forestall forewarn forfeit
formalise formalize format+ formulate fornicate fortify forward fossilise fossilize founder fox
foxtrot+ frack fracture fragment franchise frank frazzle freak freckle freelance freeload freewheel
freight frequent freshen friend frighten frill fringe fritter frizz frizzle frog frogmarch front
fruit frustrate fuel+ fulfil+ fulminate fumigate function fundraise funnel funnel+ furlough furrow
further gabble gallivant galumph galvanise galvanize gambol gambol+ gap garage garb garland garner
garnish garrison garrote gas gatecrash gazump generate gentrify genuflect germinate gestate gesture
ghost gibber gig girdle gladden glamorise glamorize glimmer glitch glom gloop glorify glory glove
glower goose gown graduate grain granulate graph grass gratify gravel gravel+ gravitate gray green
grey griddle grime grizzle gross grouch grouse grout grovel+ grudge guarantee guest guffaw gull
gutter habituate hallmark hallow handcraft handcuff handicap+ handpick hanker harangue harbor
harbour hardwire harken harmonise harmonize harpoon harrow harrumph haw hazard haze headbutt
headhunt headline hearken hearten hector heighten helm hemstitch henna henpeck herald hesitate
hibernate hiccup hiccup+ highjack highlight hightail hitchhike hobnob+ hogtie holiday holster homer
homestead honeycomb honeymoon hoodwink hoop hoover horn horrify horse horsewhip+ hotfoot hotwire
hulk hull humanise humanize humidify humiliate humour hump hunker husband hybridise hybridize
hydrate hyphenate hypnotise hypnotize idealise idealize identify idolise idolize illumine image
imbed+ immigrate immolate immunise immunize immure impeach imperil imperil+ impinge implant
implement implicate implode importune impound imprison improvise impugn impute incense incise
increase increment incubate inculcate indemnify indenture index indicate indict indispose induct
inebriate infatuate infill inflame inflect influence infringe infuriate ingrain inhibit initial
initial+ initiate innovate inoculate input+ inscribe insinuate instal+ instance instigate instil+
instill institute instruct insulate integrate intensify interact intercede intercept interest
interface interfere interject interlace interlink interlock intermix intern interpose interpret
interrupt intersect intervene interview intimate intone intrigue introduce intrude intubate intuit
inundate inure invalid inveigh inveigle inventory invoice iodise iodize ionise ionize irradiate
irrigate irritate italicise italicize itemise itemize jacket jackknife jag jape jaunt jaywalk
jettison jewel jewel+ jimmy jinx jitter jockey joggle joint jolly josh journal journey juice
julienne juxtapose kayak keen kennel kennel+ kerb keyboard kibitz kickstart kidnap+ kink kip kite
kneecap+ kneel knell knife knight knuckle kowtow kvetch label+ labour lacerate lacquer lactate
ladder ladle lambast lambaste lame laminate lampoon lance landscape languish lark laser lasso lathe
launder leaflet league leapfrog+ leather leaven lecture leech leg legalise legalize legislate
lengthen letter level+ lever leverage levitate liaise libel+ liberate licence limber lionise lionize
lip liquefy liquidate liquidise liquidize litigate localise localize lollop lollygag+ lubricate
lumber lunch luxuriate lynch macerate machine magnetise magnetize mainline maintain major malign
malinger malt manacle mandate maneuver manhandle manicure manifest manoeuvre mantle manure maraud
marble marinade marinate marshal marshal+ martyr marvel+ masticate mat maximise maximize medal
medal+ mediate medicate meditate memorise memorize mentor mesmerise mesmerize message meter
microwave midwife mildew militate minimise minimize minister minor minute misapply misbehave
miscarry miscount miscue misdial misdirect misfile misfire misgovern misguide mishandle misinform
misjudge mislabel mismanage mismatch misname misplace misplay misprint misquote misreport misrule
misspell misstate mistime mistreat mistrust mistype miter mitigate mitre mobilise mobilize model+
moderate modernise modernize modulate moisten molder molest mollify monetise monetize monitor monkey
monogram+ mooch moonlight moonwalk moralise moralize mortar mortgage mortify mortise mosey mosh
mothball mother motion motivate motor motorise motorize mottle moulder mouse muddy multiply
multitask mummify muscle mushroom mutilate mutiny mystify nark natter nauseate navigate neaten neck
needle negotiate neighbor neighbour nerve nettle network neuter nickname niggle nitpick nobble nock
nominate nonplus+ noodle normalise normalize nosedive notarise notarize notate nuance nullify
obfuscate objectify obligate obstruct obtrude obviate occasion occlude officiate offload ooh
optimise optimize option orate organise organize orientate originate ornament orphan oscillate
ossify ostracise ostracize out outclass outface outfit+ outflank outfox outgun+ outlaw outline
outmatch outnumber outpace outplay outpoint outrace outrage outrank outreach outscore outshout
outsmart outsource outstay outstrip+ outvote outweigh overact overarch overawe overbook overcloud
overcook overcrowd overdose overdress overexert overfill overfish overflow overhaul overheat overjoy
overload overlook overplay overpower overprice overprint overrate overreach overreact overrule
overstaff overstate overstay overstep+ overstock overstuff overtax overtire overturn overuse
overvalue overwater overwhelm overwork ovulate oxidise oxidize oxygenate package padlock paginate
palliate palm palpate palpitate pancake pander panel panel+ panhandle parachute parallel paralyse
paralyze parboil parcel parcel+ parent parlay parley parody parole parrot partition partner pasture
patronise patronize pattern pearl pebble pedal+ pee penalise penalize pencil pencil+ pend penetrate
pension people pepper perceive percolate perfect perforate perfume perjure permeate permute
persecute persevere personify perspire persuade pertain perturb pervade pervert peter petition
petrify photobomb photocopy phrase picket picture piddle piggyback pigment pill pillage pillory
pillow pimp pinion pink pinpoint pioneer pip pipette pirate pirouette pitchfork pixelate placard
placate plague plateau playact pleasure plight plink pluralise pluralize pocket pockmark podcast
polarise polarize poleaxe pollard pollinate pony poo pooh pootle populate port portage portend
portion position postdate postmark postpone postulate posture pothole potter pouch powwow practice
practise prate prattle preclude precook predate predicate preempt preexist prefigure prefix preheat
prejudge prejudice preload premiere premise preoccupy preordain preorder prepend preplan+ prerecord
presage prescribe preselect preserve preside presoak pressure prettify prewash prickle prise
privatise privatize privilege proclaim procreate profane profess proffer profile profiteer program+
progress prohibit project promenade pronounce proof propagate prophesy propound prorate proscribe
prosecute prospect prostrate prototype protract protrude provision publicise publicize puke pulsate
pulverise pulverize pummel+ puncture pupate purchase puree purloin purport purpose purse purvey
pussyfoot putrefy putter quadruple quail quantify quantise quantize quarrel+ quarry quarter queen
question quieten quintuple quirk rabbit racket radio rag railroad rampage ramrod+ randomise
randomize rankle ransack rappel+ rarefy ratchet ration ravel+ ravish ray razor razz reacquire
readjust readmit+ reaffirm realign realise reanimate reappear reapply reappoint rearrange reassert
reassess reassign reassure reattach reawaken rebalance rebase rebate reblock rebook rebrand recap+
recapture receipt recess recharge recheck recode recognise recognize recollect recolor recombine
recommend recommit+ recompile recompose recompute reconcile reconfirm reconnect reconquer reconvene
reconvert recopy recoup recreate recross rectify recuse redact redden redefine redeliver redeploy
redesign redevelop redial redial+ redirect redline redouble redound redraft redress reeducate
reelect reemerge reenact reengage reenlist reenter reexamine refactor referee reference refile
refinance refinish refloat refocus refold reforest reformat+ reframe refuel+ refurbish refurnish
regale regiment register regress regroup regulate rehab+ rehash rehearse rehire rehome rehouse
rehydrate reignite reimagine reimburse reinforce reinsert reinstall reinstate reinsure reinvent
reinvest reissue reiterate rejig+ rekindle relabel relabel+ relapse relaunch relearn relegate
relight reline relocate remainder remand remap+ remarry remaster rematch remedy remember reminisce
remodel remodel+ remold remould remount renege renounce renovate renumber reoccupy reoccur+ reoffend
reorient repack repackage repaint repave rephrase replant replenish replicate repossess repost
repot+ reprehend represent repress reprieve reprimand reprint reprise reproach reprocess reproduce
reprogram+ reprove republish repudiate repulse repurpose repute requite reroute rescale rescan+
rescind reseal research reseat reseed reselect resemble resettle reshape reshuffle resonate resound
resource respawn respire respray restate restitch restock restrain restrict restyle resubmit+ result
resupply resurface resurrect retaliate retarget retch retest retie retitle retool retouch retract
retrain retread retrench retrieve retrofit+ retune retweet retype reunify revalue revel+ revenge
reverence revile revisit revivify rewire reword rezone rice rick ricochet riddle ridicule right
riposte rival+ rocket rollick romance rook rosin roster rouge rough roughen roust rubbish ruche ruck
ruminate rumor rumour rupture sabotage sacrifice safeguard salivate salve sanctify sanction sandbag+
sandblast sandpaper sandwich sanitise sanitize sashay satiate satirise satirize saturate savage
savour scaffold scallop scant scapegoat scarf scarify scarper scat scavenge schedule schlep+
schmooze school scissor scotch scourge scrabble scramble scribble scrimp script scrounge scrum
scrunch scruple scull sculpt sculpture scupper scythe seclude second secrete section seduce seesaw
segment segregate segue semaphore sensitise sensitize sentence separate sequence sequester serenade
serialise serialize sermonise sermonize serrate service shack shackle shaft sham shamble shampoo
shanghai shank sheathe sheet shepherd shill shim shimmy shin shingle shinny shipwreck shoal shoehorn
shoplift shore shortlist shoulder shovel+ showboat showcase shrill shrimp shrivel shrivel+ shutter
shuttle sideline sidestep+ sideswipe sidetrack signal+ signify signpost silver simper simplify
simulate siphon situate skedaddle skewer skipper skirmish skitter skive skunk skydive skyjack
skylark skyrocket slacken slag slalom slander slather slaughter slaver slay sledge sleepwalk sleet
sleeve sleigh sleuth slight sliver slobber slough sluice smarten smolder smooch smoosh smoulder
snaffle snicker sniffle snigger snivel snivel+ snog snooker snorkel snorkel+ snowball snowboard
snowplow snuffle sober socialise socialize sod sojourn solace solder soldier solemnise solemnize
solicit solidify sorrow soup source souse spackle spade spangle spasm spatter spearhead speck
speckle spectate speculate speechify spiff spindle spiral+ spirit splatter splint splinter splodge
splosh splotch splurge splutter sponge spoof spotlight sprinkle spritz spruce sputter squabble
squander squeegee squelch squiggle squire squirrel squirrel+ stabilise stabilize stable stagnate
stalemate stampede stanch starch stargaze station staunch stave steamroll steel stencil stencil+
sterilise sterilize steward stiff stimulate stint stipple stipulate stockpile stonewall stopper
straddle strafe straggle straiten strangle stratify striate strobe strop structure struggle stucco
stultify stupefy stutter stylise stylize stymie subdivide subject subjugate sublease sublimate
submerge submerse suborn subpoena subscribe subside subsidise subsidize subsist subsume subtitle
subtract subvert succor succour succumb sucker suckle suction suffix suffocate suffuse sugar
sugarcoat sully summarise summarize summer summit summons sunbathe sunburn sunder suntan+ supersede
supersize supervise supplant suppress suppurate surcharge surface surmise surmount surname surprise
surrender surround suss suture swaddle swan swank swatch swathe swelter swivel+ swoosh swot
symbolise symbolize synch syncopate syndicate syringe tabulate tailgate tailor tango tantalise
tantalize tariff tassel tassel+ tauten teethe telegraph telephone teleport telescope televise temp
temporise temporize tenant tenderise tenderize tension terminate terrace terrorise terrorize texture
theorise theorize threaten thresh throng throttle thwack ticket tide tier timber timetable tinge
tinsel tipple titillate titivate titter toady toboggan tog tolerate tomahawk tongue tootle topstitch
torch torque torture total+ toughen towel+ trademark traduce traipse trammel transact transcend
transfer+ transfix transform transfuse translate transmit+ transmute transpire transport transpose
travail travel+ traverse treadle treasure treble tree trellis trench trespass triage trial trial+
trisect troll trounce trowel truant trumpet truncate tube tunnel tunnel+ turf tweeze twig twill
tyrannise tyrannize ulcerate ululate umpire unbalance unblock unbuckle unburden unbutton unchain
uncheck unclasp unclench unclip+ uncloak uncouple uncross undelete underline undermine underpin+
underplay underrate underuse undock undress undulate unfasten unfetter unfollow unfriend unhand
unhinge unhitch unhorse uninstall unionise unionize unknot+ unlatch unlearn unlink unloose unmute
unnerve unpeg+ unravel+ unsaddle unscrew unsettle unshackle unsheathe unsnap+ unspool unstitch
unstop+ unstrap+ untangle untuck untwist upbraid upchuck upcycle upholster upraise upscale upstage
upturn upvote urbanise urbanize urinate utilise utilize vacation vaccinate vacillate vacuum valet
validate vandalise vandalize vanquish vape vaporise vaporize variegate vaunt vector vegetate veneer
venerate ventilate venture verbalise verbalize verse victimise victimize video videotape vilify
vindicate visualise visualize vitalise vitalize vitiate vitrify vivisect vlog vocalise vocalize
volley volunteer vomit vouchsafe vroom vulcanise vulcanize waffle waitress wallpaper wangle
warehouse warrant wassail watermark waterski weaponise weaponize weasel weather weekend weight welt
whale wham wheedle whelp whiffle whinge whipstitch whirr whitelist whitewash whizz wholesale whomp
whoosh widow wimp windmill windsurf wine winkle winnow winter wiretap+ wise wisecrack witness
womanise womanize worship+ wrack wreathe writhe yacht yack yammer yellow yodel+ zipper zonk
