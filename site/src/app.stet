import ./board_view { BoardView }

view Page() {
  <main class="dark">
    <BoardView/>
  </main>
}
