import ./views/controls { Controls }
import ./views/floor_plan { FloorPlan }

view Page() {
  <main>
    <h1>"Push, Pull & Revolve"</h1>
    <FloorPlan/>
    <Controls/>
  </main>
}
