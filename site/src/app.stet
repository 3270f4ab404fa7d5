import ./callers/lineup { callers }
import ./rules/call { Call }
import ./views/stage { Stage }

view Page() {
  <main class="dark">
    <h1>"Turn Your Radio Down"</h1>
    <Stage caller={callers[0]} call={Call(callers[0].house)} outfit={0}/>
  </main>
}
