// What takes the hint's place during a walk: the path to the door, and the figures so far.
import icons { Icon }
import ./rules/walk { Walk }

pub view Journey(trip: Walk) {
  now = trip.score()

  <section class="journey" aria-label="The walk home">
    <div class="way">
      <strong>{trip.hedge.title}</strong>
      <small role="status">
        match trip.phase {
          :arriving(_) => "Here they come…"
          :walking => "Pick them off!"
          :over => "The walk is over."
        }
      </small>
      <div class="path" aria-hidden="true">
        <div class="ahead">
          <div class="walked" style.width="{(100.0 * trip.progress()).round_to(1)}%">
            <Icon name={icons.person_standing}/>
          </div>
        </div>
        <Icon name={icons.door_open}/>
      </div>
    </div>
    <dl>
      <div><dt>"Seconds left"</dt><dd id="seconds">"{trip.seconds_left()}"</dd></div>
      <div><dt>"Burrs left"</dt><dd id="left">"{now.burrs_left}"</dd></div>
      <div class.exceeded={not now.meets(:wool)}>
        <dt>"Wool drawn out"</dt>
        <dd>"{now.spent.wool}"<small>" of {now.allowed.wool} mm"</small></dd>
      </div>
      <div class.exceeded={not now.meets(:picks)}>
        <dt>"Picks"</dt>
        <dd>"{now.spent.picks}"<small>" of {now.allowed.picks}"</small></dd>
      </div>
    </dl>
  </section>
}
