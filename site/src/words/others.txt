aa aah ab aback abaft abed ably aboard abound about above abroad abrupt absent absurd abuzz aby aced
achy acidic acrid across active actual ad adieu adrift adroit adze ae aeon aerial afar afire aflame
afloat afoot afore afoul afraid afresh aft after ag again against agape agar aghast agile aging
aglow ago agog ague ah aha ahead ahem ahi ahoy ai ajar akimbo akin al alas albeit alee alga algae
algal alight alike alit alive all allure almost alms aloft aloha alone along aloof aloud alpine
already also alt always am amateur ambient amid amidst amino amiss amity ammo amok among amongst
amply an ancient and ane anew angst angular anon another ante antes anti antsy anxious any anybody
anyhow anymore anyone anyway apace apart apathy apes apiece aptly aquatic ar arcane arctic ardent
ardor are arid arisen armour arose around artful artsy arty as ashamed ashen ashore aside askew
asleep astral astray astute asunder at ate atomic atop aught august auld aural avast averse avian
avid aw aware awash away awed awesome awful awkward awoke awoken awry ax axed axes axial axing axis
ay azure ba back backed backing backs bad bade badly bah bam banal bap barely barren basal bashful
basic basics basis bast bate be beaten became because beck bedtime been befell before began begat
begot begun behalf beheld behind beige beloved below ben beneath benign bent bereft beside besides
best bests bets better between beware bey beyond bi biceps binary bionic bis bison bit bitten bitter
biz bizarre blacks blah blat bled blew bliss blithe blown blues bluish bo bodily bogus boldly bony
boric born borne both bought bound bovine boyish bravely bravo bred bridal briefly brio brittle
broke broken brought brr brut brutal built bur burnt bus bused buses but by bye bygone cacti cagey
calf calmly calves came camo can candid candor canned canning cannot canny canoed cans cant capable
careful
cargo casual cattle caught cee central cep ceramic certain cess chaos chaotic cheaply chess chez
chic chid chiefly child children chose chosen chrome ciao circa cis civic civil clad clearly closely
clothes clung coastal cogent coif coir coldly colds cols comical common compact complex concave
concise conical convex copious corners corps corpus cos cosmic cosmos could covert coyly coz cred
crept crises crisis crooked crucial cubic cunning curious cyclic cyme cynical da dace dah daily dais
dang dapper darkly data daw de dealt dearly dears debris deceit decent deco dee deeply deer def
deftly demise demure densely dev devious devout dibs dicey did digital dimly dingo dint dirk dirt
dis dismal distant dit dived divine do doc docile does doge doh doing domino done dormant dorsal dos
dost doth drank drastic drat drawn dreamt dreg dregs drew drily driven drove dryly dual ducal dud
due duff dug duh dulcet duly dun dung durable during dwelt dying dynamic dyne each eager eagerly
earnest easily eastern eaten echo echoed echoes echoing eco ed edible eek eerily ef eff efs eft eh
eight eights either eked eking el elan elastic elderly eldest elegant elf elfin elfish ells else
elves em emus en endless ennui enough entire epee epoch epochs equal equally er ere ergo ern errant
erst es ess est et etas eternal eth ethical ethnic ethos evenly ever every evident evil evils ew ex
exactly except exodus exotic extinct extreme fa fab facial fain faintly fairly fairs fallen fame
famed famous far farther fatal fats faux fava fave fay fe fearful fed federal feet fem fens fer
feral fertile fervor fess fest festive fests fetal fetid fetus fey fez fiat fiats fickle fie fifteen
filth finally finely finite fink firmly first firsts fiscal fishing fitful fitness flab flatly flats
fled
flew flight floral florid flown fluent flung focal foci fodder foist foliage fondly foolish for
forbade foreign forever forgave forgo forgot formal former forth forward fought fourth fragile
frantic freely freshly frigid fro frolicked from froze frozen frugal fully fun fungal fungi fungus
furious
further futile gads gaga gaily galore gamy gaol garbage garish gas gases gassy gave gee geese gelt
generic genial gently gentry genuine genus ghastly ghee ghostly gi girt git given gladly glam glass
glasses glee glitz global glop go godly goes going gold golden golds gone gonna good goods gooey
goose got gotten gout gradual gratis grays greatly greed greens grew greys grimly grog grok grown
gul gunk gusto gyro ha had hadj hae haft hah haj hale half halfway halves hap happily hardly harmful
has hasp hast haste hastily hath hatred have having havoc haw he heard heavily heck hectic heh held
hell hello helpful heme hence hep her herbal here hereby herein hero heroes heroic hers herself
hertz hes hewn hey hi hic hid hidden hied highly highs him himself his hither hm hmm ho hoar hobs
hols hon honest hooray hooves hopeful horrid horsy hose hostile hotly hourly how however hoy hued
hugely huh humane humid hummus humour humus hung hup hurrah hurray hyper iamb ibid icily ick iconic
id idem idly ids if ifs ill illegal illness immense immune impish impure in inane inapt inborn
indeed indoor inept inert info infra initial inlaid inland inmost innate inner ins insane instead
intact intense into invalid inverse inward inwards ionic irate ironic is ism it its itself jag
jagged jealous jee jeu jin jinn jo joe jointly jovial joyful joyous jumbo jus just justly ka kae
kaput kart kat kata kay kea keenly kempt kept kerb kerf khan ki kin kinds kine kir kith knack knell
knelt knew knife knives known kook kop kosher kudos kudu la labour lac lade laden laid lain laity
lam largely larva larvae lase lastly lately latent lateral latter lav lawful lazily leant leapt
learnt least leaves led lee lees left legal legally legit leisure lek lent less lesser lest lethal
leu lev lewd lex ley li liable lib lice lief lien lieu life lightly liken limn limy linear ling lit
literal liven lives livid lo loam loath loaves loch lochs loci loco locus logical lone loosely lost
loth loudly louse lows lox loyal loyalty lucid luckily lucre luff lug luna lunar lurid lux luxe
lying lymph ma macho made madness magi magic magical main mainly mains maize major majors malice
mana manful manga manic manna many marl massive matte mauve maximum may maybe mayhem mayo me meager
meant media medical meekly meg mega meh men menial mental mere merely met meta mete mewl mi mice
micro mid midair midday midst midway mien might mildly mimic mimicked mimics mindful mine mini
minimal
minimum minis mir mirth mis mistook mm mo mobile modal modern modest moil molten moly mon monarch
mono moose mor morbid more morn morose mos most mostly mot motley mouse mown mu much mucus mud murk
music musical must mutual my myrrh myself mystic mythic na naan nada nae naff nah naif naive naked
namely nary nasal natal natural nausea naval naw nay ne neap nearby nearly neatly neb nee neep neg
neither nervous nether neural neutral never newly news next nexus nicely nigh nightly nil nimbly
nine nines no nob nobles nobly nobody nock nodal nog nohow noir nom none nope nor normal nos nosh
not nothing now nowhere nth nu nub nuclear nuclei nude null numeric oaken oases oasis oast obe obese
oblique oboe obtuse obvious oca occult octal od oda oddly odds odious odour oe of off offal offhand
offs oft often ogee oh oho ohs oi oink ok oka okay olden ole oleo olio om oma ominous oms on once
ongoing online only onto onward ooh oomph oops op opacity opaque ope openly optical opus or oral
orally organic ornate ort orzo os other others ouch ought our ours out outdid outdo outdone outdoor
outer outs outward ouzo ova ovate over overall overdo overdue overly overs overt ovine ovoid ow ox
oxen oxygen oy pa pah paid painful pajamas pallid paltry panic panicked panics pant pap papal
partial partly
passive past pax pe pec pee pelf pelvis penal pend pending pent pentagon people per percent perfect
perhaps perp phat phew phlegm phony pht physics pi pica picnicked pied pinks pious pis pix placid
plainly
plait plat playful pleb pliant plied pliers plus po pock poetic poi pol polar poly pom poo poof pooh
poorly popular pork porous postal potato potatoes potent pow pox prat precise prez primal primary
prior privacy private privy prof prone proper proudly proven prudent pst public puce pupa pupae
pupal purely purl purpose pus putrid qat qi qis qua quantum quasi quickly quietly quin quite quiz
quizzed quizzes quoth rabid radiant radical radii radius ragged ragu rah raj raku rale ramen ran
rancid random rang rant rapid rapidly rapids rapt rarely rashly rather rawly re readily real really
reb rec recent reddish redid redness redo redoes redoing redone redos reds redux reg regal regular
reis rem
remade renal rental res ret retold rewrote rex rhos rhythm ria riches richly rick ridden rife right
rightly rights rigid risen rive roach robust rode rotary rote roti rotten rotund roughly roux royal
royals ruck rudd rudely rueful rugged rung rural rusk rustic rya sacred sadly sadness safely safes
sago said sal saline same saner sang sanity sank sans sard sat savage savvy sawn scarves scat scenic
scot scow scry scuba scum scut seaman sec seen seldom self selfish selves sen sent sere serene
serial series serious seven sevens several sewage sewed sewn sex sh shad shag shah shaken shall
shallow shalt sharply she sheaf shed sheep shelf shelves shh shiv shod shone shook shorn shortly
shot should shown shrank shred shreds shrunk shyer shyly si sib sic sika silent silky similar simply
since sincere sinful singe singed singly sis six sixteen ska skep skilled skua slain slang slender
slept slew slid slowly slub slung slunk slush sly slyer slyly smote smugly smut snafu snide snit
snot snuck snugly so sober soccer social softly solace solar sold solely solemn soma somber some
someday somehow someone sonic sordid sorely sores sought sown sox spatial special species sped spelt
spent sphinx spilt spinal spiv spoilt spoke spoken sprang sprung spry spun sri staid stank static
stead stellar sterile stet stole stolen stomach stomachs stood strewn strode strove struck strum
strung stuck
stung stunk stylish sublime subtly such sudden suds suede suet sugary sullen sumo sump sung sunk
sunken sunlit super superb supple supreme surely surplus sushi suss swam sweetly sweets swept
swiftly swollen swore sworn swot swum swung sync ta tabu tach tacit tae taj taken tams tao tapa tarp
tarts taught taupe taw te tearful teat tech techs ted tedium teeth teff teg temp temps tennis tepid
terra tet than that the thee their theirs them then thence there thereby therein thereof thermal
these theses thesis they thickly thief thieves thine thinly thirsty this thither tho those thou
though threw thrice throe through thrown thru thus thy ti tidal tiff tightly tiki til till timely
timid tinge tipi tiptop tiredly tis to tod today told tomato tomatoes tonal too took toon tooth topi
tore torn torpid torrid torus totally toward towards toxic tragic trey tribal tried trig tripe
trivia trivial trod troy trug truly tsk tufa tuff tui tulle tup twa twain twee twelfth twice two
tying typical udo udon ugh uh uke ulna ultra ulu um umami umbra ump un unable unaware unborn unclear
uncut under undergo undid undo undoes undoing undone undue unduly unease uneasy unequal uneven
unfair unfed unfit unhappy unholy unhurt uni unique unjust unkind unknown unless unlike unlit
unlucky unmade unmet unmoved unnamed unpaid unread unreal unrest unripe unruly unsafe unsaid unseen
unset unsold unsung unsure untidy until unto untold untrue unused unusual unwary unwed unwell unwise
unwound up upbeat upheld uphill upon upper upright ups upside uptown upward upwards urb urban urbane
urea urgent uric us usable useful useless usual usually ut ute utmost utterly vac vacant vaguely
vainly valiant valid vape vapid various vastly vee veg veld venal verbal verdant vermin versus verve
very veto vetoed vetoes via viable vibrant vice vicious vigour vim vin violent viral virtual vis
vise visible visual vital viva vivid volcano vox vulgar vying wae wain wanton warily warmly was we
weakly wed wee weekly weft wefts wen went wept were western wham what whee when whence where whereas
whereby wherein whether whew whey which while whilst whit whites whither whiz who whoa whoever whole
wholly whom whose why whys wicked widely wife wildly wilds willful wisely wishful wistful with
within without wives wiz wo woeful woke woken wold wolves woman women won wonk wont wooden woof
woofs woolen wore worn worse worst wort worth wot would wove woven writ written wrong wrongs wrote
wrought wrung wry wryly wye wyrm xenon xi xis xu xylem ya yah yahoo yang yar yas yawp yay ye yea
yeah yearly yech yeh yellow yellows yep yes yet yikes yin yo yob yon yonder yore you your yours yuan
yuck yuk yum yup za zas zax zealous zebu zeds zee zen zeroes zilch ziti zonal zonk zzz
