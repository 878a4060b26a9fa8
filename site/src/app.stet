import ./art/patterns { Patterns }
import ./field_guide { FieldGuide }

view Page() {
  <main class="light">
    <Patterns/>
    <h1>"While You're Out, Hero"</h1>
    <FieldGuide/>
  </main>
}
