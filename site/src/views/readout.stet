// What the page says about the icing.
import ../physics/pattern { Pattern }
import ../rules/icing { Tally }
import ../rules/paste { batch }
import ../studio { Activity }

table caption_of(pattern: Pattern) -> Str {
  :line  => "Pulled into a line"
  :waves => "Wandering in waves"
  :loops => "Throwing loops"
  :coils => "Winding tight coils"
  :rose  => "Slumping into a rose"
  :tower => "Stacking up a tower"
}

pub view Caption(activity: Activity) {
  <p class="caption">
    match activity {
      :resting => "The bag is resting"
      :falling => "Here it comes"
      :making(pattern) => "{caption_of(pattern)}"
      :blocked => "That’s as high as the bag goes"
      :empty => "The bag is empty"
    }
  </p>
}

pub view Ledger(tally: Tally) {
  <div class="ledger">
    <div class="gauge"><div style.width="{F64(tally.in_bag) * 100.0 / F64(batch)}%"></div></div>
    <dl>
      <div><dt>"In the bag"</dt><dd>"{tally.in_bag.with_commas()} µL"</dd></div>
      <div><dt>"In the air"</dt><dd>"{tally.in_air.with_commas()} µL"</dd></div>
      <div><dt>"Laid down"</dt><dd>"{tally.laid_down.with_commas()} µL"</dd></div>
    </dl>
  </div>
}
