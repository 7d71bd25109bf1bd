// The buttons in the corners around the disk.
import browser
import icons { Icon }
import widgets/dialog
import ./help_view { Help }
import ./rules/granny { Level }
import ./session

// The new blanket is a match if it's given a level.
pub fn start_over(level: Level? = none) {
  detail = "This one's words, score and yarns will be lost."
  asked_about = session.catch_up()
  if not session.has_work_to_lose()
      or await dialog.confirm(
        "Start a new blanket?",
        detail: detail,
        accept: "Unravel it",
        is_destructive: true,
      ) {
    session.start_over(level, asked_about)
    if session.was_too_late { await show_remark() }
  }
}

// On a phone, the line above the rack may have been scrolled away.
fn show_remark() {
  await next_draw()
  document.element("p.verdict").scroll_into_view(block: :nearest)
}

pub fn save_picture() {
  picture = await document.element("canvas#board").blob("image/png") else return
  Files.download(File([picture], "ever-ruffling-crossword.png", type: "image/png"))
}

pub view Tools() {
  var is_helping = false

  <Tool label="How to play" on.click={@is_helping = true}><b>"?"</b></Tool>
  <Tool label="New blanket" on.click={await start_over()}><Icon name={icons.sparkles}/></Tool>
  <Tool label="Back to the start" on.click={session.go_home()}>
    <Icon name={icons.house}/>
  </Tool>
  <Tool label="Save a picture" on.click={await save_picture()}><Icon name={icons.camera}/></Tool>
  if @is_helping { <Help on.close={@is_helping = false}/> }
}

view Tool(label: Str, children: view(), ...button) {
  <button class="icon tool" aria-label={label} data-tip={label} ...>children()</button>
}
