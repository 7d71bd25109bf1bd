able acute airy ample angry apt ashy baggy bald balmy bare base batty beady beefy big black bland
blank bleak blind bloody blue blunt blurry boggy bold bony bossy bouncy brainy brash brave brawny
breezy brief bright briny brisk broad brown bubbly bulky bumpy burly bushy busy calm catchy catty
chalky chatty cheap cheeky cheery cheesy chewy chilly choppy chubby chunky clammy classy clean clear
clever close cloudy clumsy coarse cold comfy cool corny cosy coy cozy crafty cranky crass crazy
creaky creamy creepy crisp crispy cross crude cruel crusty cuddly curly curt curvy cushy cute daft
dainty damp dank dark dead deadly deaf dear deep deft dense dewy dim dingy dire dirty dizzy dotty
dour dowdy downy dozy drab dreamy dreary droll drowsy drunk dry dull dumb dumpy dusky dusty early
earthy easy edgy eerie empty faint fair false fancy fast fat fatty faulty feeble feisty few fierce
fiery filthy fine firm fishy fit fizzy flaky flashy flat fleecy flimsy floppy fluffy foamy foggy
fond foul foxy frail frank free fresh frilly frisky frosty frothy fruity full funky funny furry
fussy fuzzy gaudy gaunt gawky gay gentle giddy glad glassy glib gloomy glossy glum goofy gory grainy
grand grassy grave gray greasy great greedy green grey grim grimy gritty groggy groovy gross grubby
gruff grumpy guilty gummy gusty gutsy hairy hale handy happy hard hardy harsh hasty hazy heady
healthy hearty heavy hefty high hilly hip hoarse hoary holy homely hot huffy huge humble hungry
husky icky icy idle iffy inky itchy jaunty jazzy jerky jolly juicy jumpy keen kind kindly knotty
lacy lame lank lanky large late lax lazy leafy leaky lean leery lewd light likely limp lithe little
lively loamy lofty lonely long loopy loose loud lousy lovely low lowly lucky lumpy lush mad mangy
manly mealy mean meaty meek mellow merry messy mighty mild milky minty misty moist moldy moody mossy
mousy mucky muddy muggy murky mushy musky musty mute narrow nasty natty near neat needy nerdy nervy
new nice nifty nimble nippy noble noisy nosy numb nutty odd oily old oozy pale pasty patchy peachy
pearly peppy perky pert pesky petty picky pink pithy plain plucky plump plush poky polite poor posh
pretty prim proud pudgy puffy pulpy puny pure pushy quaint queasy quick quiet quirky racy rainy rank
rare rash raspy ratty raw ready red reedy remote rich ripe risky ritzy rocky roomy rosy rough round
rowdy ruddy rude runny rusty sad safe salty sandy sane sappy sassy saucy scaly scant scarce scary
seedy severe shabby shady shaggy shaky sharp sheer shifty shiny shoddy short showy shrewd shrill
sick sickly silky silly simple skinny slack sleek sleepy slick slight slim slimy sloppy slow slushy
small smart smelly smoky smooth smug snappy sneaky snowy snug soapy soft soggy soon sooty soppy sore
sorry sound soupy sour spare sparse speedy spicy spiky spiny spongy spooky sporty spotty stale stark
starry steady steamy steep stern sticky stiff still stingy stinky stocky stony stormy stout strange
strict strong stubby stuffy sturdy suave subtle sulky sultry sunny sure surly swampy sweaty sweet
swift tacky tall tame tan tangy tardy tart tasty tatty taut tawny teary teeny tense terse testy
thick thin thorny tidy tight tinny tiny tipsy toasty tough trendy tricky trim trite true trusty
tubby ugly vague vain vast vile wacky wan warm wary wavy waxy weak wealthy weary weedy weepy weird
wet white wide wild wily windy wintry wiry wise wispy witty wobbly wonky woody woolly woozy wordy
wormy worthy young yucky yummy zany zesty zippy

achy antsy artsy arty balky barmy bawdy beastly bitty bleary blithe blond blotchy bonny boozy boxy
brassy bratty bristly brittle broody buggy campy canny chancy chesty chintzy chirpy choosy clingy
clumpy clunky cocky comely costly courtly crabby craggy crappy crinkly croaky crumbly crummy crunchy
cutesy dinky dippy dishy ditsy ditzy dodgy dorky doughty doughy drafty draughty dressy drippy
drizzly droopy fiddly flabby fleet fleshy flighty flinty flirty floury fluky folksy freaky friendly
frizzy frowsy frumpy fusty gabby gamy gassy gauzy geeky ghastly ghostly giggly girly glitchy glitzy
godly goodly grabby grisly gristly grizzly grotty grouchy grungy gunky hammy handsome horsy hunky
jammy jiggly kinky kitschy klutzy knobbly knobby kooky leggy lengthy lippy loony lordly lusty malty
marshy measly mingy mouldy mouthy muzzy nappy naughty newsy nubby paltry paunchy peaky peaty pebbly
phony pimply pleasant plummy podgy porky portly potty pouty preachy preppy prickly princely prissy
prosy punchy rangy raunchy ropy savvy scabby scanty scatty schmaltzy scraggly scraggy scrappy
scratchy scrawny screechy screwy scrubby scruffy scummy scuzzy seamy seemly sexy shallow shapely
sincere sketchy skimpy slangy sleazy slender slinky slippery slouchy sludgy smarmy smoggy smudgy
smutty snaky snarky snazzy snide sniffy snippy snobby snoopy snooty snotty sparkly spiffy spindly
splashy splotchy sprightly springy spunky squashy squat squeaky squiggly squirmy squishy stagy
starchy stately staunch stealthy stodgy straggly streaky stretchy stringy stripy stroppy stumpy
stupid supple swanky swarthy swirly tawdry teensy tender tetchy thirsty thrifty throaty timely
tingly toothy touchy trashy trippy twangy tweedy twisty twitchy unfair unhappy unholy unkind
unlikely unlucky unruly unsteady untidy unwary warty weeny weighty wheezy whiny wiggly wimpy woodsy
worldly wriggly wrinkly yappy yeasty yellow zingy
