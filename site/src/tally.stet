// The account of where all the dung is, and of what the beetles are up to, and when it's fresh.
import ./colony { Census }
import ./stage

// Figures that changed on every frame couldn't be read, so the tally shows the latest census.
var latest: Census? = none

pub type Occasion = half_second | change_of_pace | cut | dig_in | drop | frame

// The tally is fresh just after these, and otherwise it's up to half a second old.
fn needs_census(occasion: Occasion) -> Bool {
  match occasion {
    :half_second | :cut | :dig_in => true
    // A plain that's left while it's paused then has the same tally on return.
    :change_of_pace => stage.pace == :paused
    :drop => stage.is_engraving
    // The lag would show as a figure is finished, when hundreds of balls go down at once.
    :frame => stage.is_engraving and has_last_ball_gone_down()
  }
}

fn has_last_ball_gone_down() -> Bool {
  (@latest?.dung.in_balls else 0) > 0
    and stage.plains.shown.world.colony.ledger.held.all(ball => ball is none)
}

pub fn hear(occasion: Occasion) {
  if needs_census(occasion) { @latest = stage.plains.shown.world.colony.census() }
}

task keep_time {
  run while stage.has_begun

  loop {
    hear(:half_second)
    await sleep(500ms)
  }
}

pub view Tally() {
  census = @latest else return
  dung = census.dung

  <section class="tally" aria-label="Tally">
    <dl>
      <Amount label="In heaps" grams={dung.in_heaps}/>
      <Amount label="In balls" grams={dung.in_balls}/>
      <Amount label="In burrows" grams={dung.in_burrows}/>
      <Amount label="Dropped" grams={dung.dropped}/>
    </dl>
    <p>
      <span>"{census.rolling.with_commas()} rolling"</span>
      <span class="dot">" · "</span>
      <span>"{census.confused.with_commas()} confused"</span>
      <span class="dot">" · "</span>
      <span>"{census.thefts.with_commas()} robbed"</span>
    </p>
  </section>
}

view Amount(label: Str, grams: Int) {
  <div><dt>{label}</dt><dd>"{grams.with_commas()} g"</dd></div>
}
