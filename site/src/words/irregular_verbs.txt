arise awake bear beat become befall beget+ begin+ behold bend beset+ bet bid bind bite bleed blow
break breed bring build burst buy canoe cast catch choose cling come cost creep cut deal dig dive
draw drink drive dwell eat fall feed feel fight find flee fling fly forbid+ foresee forget+ forgive
forsake freeze get give grind grow hang hear hide hit hold hurt inlay inset+ keep kneel know lay
lead leave lend let lose make mean meet mislay mislead misread mistake offset+ outbid+ outgrow
outrun+ partake pay put quit read rebuild recast redraw remake rend repay reread rerun+ resell
reset+ retake retell rethink rewind rewrite rid ride rise run say see seek sell send set shake shed
shoe shoot shrink shut sing sink sit slay sleep slide sling slink slit smite speak speed spend spin
spit split spread spring stand steal stick sting stink stride strike string strive swear sweep swim
swing take teach tear tell think throw thrust tread unbend unwind uphold upset+ wake wear weep win
wind wring write

babysit+ backbite backslide bespeak bestride broadcast browbeat crosscut+ forbear forecast foretell
forswear gainsay hamstring handwrite housesit+ joyride lipread miscast mishear mishit+ misspeak
misspend outdraw outfight output+ outsell outshine outspend outthink overbear overbid+ overcast
overcome overdraw overeat overfeed overfly overgrow overhang overhear overlay overlie overpay
override overrun+ oversee oversell overshoot oversleep overspend overtake overthink overthrow
overwrite prepay preset+ proofread rebind refreeze regrow rehang rehear reknit+ resend reshoot
resit+ restring reweave sightsee simulcast spellbind sublet+ telecast typecast typeset+ typewrite
unbind underbid+ undercut+ underfeed underlie underpay undersell undertake unfreeze unmake unstick
waylay withdraw withhold withstand
