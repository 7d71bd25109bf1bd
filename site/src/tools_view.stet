// The buttons in the corners around the disk.
import browser
import icons { Icon }
import ./hand
import ./help_view { Help }
import ./questions

pub fn save_picture() {
  picture = await document.element("canvas#board").blob("image/png") else return
  Files.download(File([picture], "ever-ruffling-crossword.png", type: "image/png"))
}

pub view Tools() {
  var is_helping = false

  <Tool label="How to play" on.click={@is_helping = true}><b>"?"</b></Tool>
  <Tool label="New blanket" on.click={await questions.start_over()}>
    <Icon name={icons.sparkles}/>
  </Tool>
  <Tool label="Back to the start" on.click={hand.go_home()}>
    <Icon name={icons.house}/>
  </Tool>
  <Tool label="Save a picture" on.click={await save_picture()}><Icon name={icons.camera}/></Tool>
  if @is_helping { <Help on.close={@is_helping = false}/> }
}

view Tool(label: Str, children: view(), ...button) {
  <button class="icon tool" aria-label={label} data-tip={label} ...>children()</button>
}
