// The account of where all the dung is, and of what the beetles are up to.
import ./colony { Census }

pub view Tally(census: Census) {
  dung = census.dung

  <section class="tally" aria-label="Tally">
    <dl>
      <Amount label="In heaps" grams={dung.in_heaps}/>
      <Amount label="In balls" grams={dung.in_balls}/>
      <Amount label="In burrows" grams={dung.in_burrows}/>
      <Amount label="Dropped" grams={dung.dropped}/>
    </dl>
    <p>
      <span>"{census.rolling.with_commas()} rolling"</span>
      <span class="dot">" · "</span>
      <span>"{census.confused.with_commas()} confused"</span>
      <span class="dot">" · "</span>
      <span>"{census.thefts.with_commas()} robbed"</span>
    </p>
  </section>
}

view Amount(label: Str, grams: Int) {
  <div><dt>{label}</dt><dd>"{grams.with_commas()} g"</dd></div>
}
