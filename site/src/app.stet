import ./slate { Slate }

view Page() {
  <main class="dark">
    <Slate/>
  </main>
}
