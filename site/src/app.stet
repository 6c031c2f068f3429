import ./picture/fabric
import ./picture/layout
import ./picture/yarn
import ./rules/swatch { Mistake, Setup, Swatch }

var piece = Swatch(Setup {
  pattern: :diamond,
  mistakes: [
    Mistake { flaw: :dropped, column: 1, row: 4 },
    Mistake { flaw: :twisted, column: 4, row: 5 },
  ],
})

view Page() {
  <main>
    <svg
      viewBox="0 0 {layout.width} {layout.height}"
      width="900"
      role="img"
      aria-label="The swatch"
    >
      <rect width={layout.width} height={layout.height} fill="#23283a"/>
      <fabric.Layers spans={yarn.lay_out(@piece)}/>
    </svg>
  </main>
}
