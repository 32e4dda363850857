import site
import widgets/floating
import widgets/toasts
import widgets/tooltips
import ./session
import ./views/actions { Actions }
import ./views/panel { Flavors, Rhythms, Sliders, Tips }
import ./views/readout { Caption, Ledger }
import ./views/recipe_list { RecipeList, TourButton }
import ./views/stage { Stage }
import ./views/strokes { Strokes }
import ./views/toolbar { Toolbar }

const config = site.Config { base: "./", wasm: ["site/src/studio"] }

view Page() {
  <main class="light" on.keydown={strokes.key_down(event)}>
    <div class="stage using-{session.tool.name}">
      <Stage/>
      <header>
        <h1>"Icing " <em>"on the"</em> " Turntable"</h1>
        <Caption activity={session.report.activity}/>
      </header>
      <Toolbar/>
      <Strokes/>
    </div>
    <div class="panel">
      <section>
        <header><h2>"Recipes"</h2><TourButton/></header>
        <RecipeList/>
      </section>
      <section>
        <h2>"The fall"</h2>
        <Sliders now={session.decorator.dials}/>
        <Rhythms now={session.decorator.rhythm}/>
      </section>
      <section>
        <h2>"The bag"</h2>
        <Flavors now={session.decorator.dials}/>
        <Tips now={session.decorator.dials}/>
        <Ledger tally={session.report.tally}/>
      </section>
      <Actions/>
    </div>
    <toasts.ToastList/>
    <tooltips.Tooltips placement={floating.Placement { side: :top, align: :center }}/>
  </main>
}
