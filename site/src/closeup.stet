// The card for a beetle that's being followed. Its dial shows the sky as the beetle has it, with
// straight ahead at the top.
import icons { Icon }
import shading { Vec2 }
import ./beetle { Beetle }
import ./compass { View }
import ./world { Portrait }

pub fn describe(beetle: Beetle) -> Str {
  match beetle.activity {
    :resting => "Resting underground"
    :seeking(:heap(_)) => "Flying to a heap"
    :seeking(:ball_of(_)) => "Swooping on a dancer"
    :shaping => "Shaping a ball"
    :dancing if beetle.is_confused() => "Lost, and taking a new bearing"
    :dancing => "Taking a bearing"
    :rolling => "Rolling its ball away"
    :burying => "Burying its ball"
    :attacking(_) => "Fighting for another's ball"
    :defending => "Fighting off a thief"
    :tumbling => "Beaten, and on its back"
  }
}

pub view Closeup(portrait: Portrait, on.close) {
  <aside class="closeup" aria-label="The beetle that you're following">
    <svg
      viewBox="-50 -50 100 100"
      role="img"
      aria-label="The lights that it remembers, and those that it sees"
    >
      <circle class="rim" r="37"/>
      <path
        class={portrait.beetle.compass.kind.name}
        d="M0 -14 L8 9 L0 4 L-8 9Z"
        fill="currentColor"
      />
      <g class="remembered"><Lights lights={portrait.beetle.compass.remembered} size={6}/></g>
      <g class="seen"><Lights lights={portrait.seen} size={3.5}/></g>
    </svg>
    <div>
      <h2>{describe(portrait.beetle)}</h2>
      <p>
        if portrait.ball is some(ball) {
          "It has {ball.grams} g of dung."
        } else {
          "It has no ball."
        }
      </p>
      <small>
        "Rings are the lights it remembers, and dots are those it sees. It turns to line them up."
      </small>
    </div>
    <button class="ghost icon small" aria-label="Stop following" on.click={on.close()}>
      <Icon name={icons.x}/>
    </button>
  </aside>
}

view Lights(lights: View, size: F32) {
  <g class="star_follower">
    for k, star in lights.stars key k { <Spot toward={star} size={size}/> }
  </g>
  <g class="moon_follower"><Spot toward={lights.moon} size={size + 3}/></g>
}

view Spot(toward: Vec2, size: F32) {
  at = toward.normalize_or_zero() * 37

  <circle cx={F64(at.y)} cy={F64(-at.x)} r={F64(size)} opacity={F64(toward.length())}/>
}
