import widgets/tooltips
import ./notebook
import ./rules/gauging { Gauging }
import ./views/cross_section { CrossSection }
import ./views/sheet { Sheet }
import ./views/summary { Summary }

view Page() {
  <main class="flow">
    if notebook.open is some((site, visit)) {
      gauging = Gauging(visit, 10)
      <h1>{site.name}</h1>
      <section class="card stack">
        <Summary gauging={gauging}/>
        <CrossSection visit={visit} gauging={gauging}/>
      </section>
      <Sheet gauging={gauging}/>
    }
    <tooltips.Tooltips/>
  </main>
}
