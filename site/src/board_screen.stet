// The posted weeks, for doctors and managers.
import ../../src/board
import ./layout { Shell }

view Board() at "/weeks" in Shell {
  live weeks = await Server.board.upcoming()

  <title>"Weeks"</title>
  <main class="flow">
    <h1>"Weeks"</h1>
    if @weeks.is_empty() { <p class="empty">"No weeks have been posted yet."</p> }
    <ul class="list">
      for listed in @weeks { <li>"{listed.week.dates()}: {listed.kind.label}"</li> }
    </ul>
  </main>
}
