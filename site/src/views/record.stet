// One object's personal record.
import icons { Icon }
import ../exposure { step_size }
import ../focus
import ../life { Life }
import ../records
import ../wording { allowed_range, hours, percent }
import ./inspections { ObjectInspections }
import ./record_chart { RecordChart }
import ./shelf { picture_of }

pub view Record(life: Life) {
  live object = records.museum.objects[life.object]
  live material = records.museum.materials[@object.material]

  <section class="panel record" id="record" aria-label="Personal record">
    <header>
      <span class="portrait"><Icon name={picture_of(@object.name)}/></span>
      <hgroup>
        <h2>{@object.name}</h2>
        <p class="muted">
          "{@object.number} · {@material.name} · {allowed_range(life.limits)}, "
          "changing by at most {percent(life.limits.swing)} in a day"
        </p>
      </hgroup>
      <p class="muted period">
        "{records.calendar.days(focus.period)} · {hours(focus.period.hours())}"
      </p>
    </header>
    <RecordChart life={life} period={focus.period}/>
    <Figures life={life}/>
    <ObjectInspections object={life.object}/>
  </section>
}

view Figures(life: Life) {
  live score = focus.scores[life.object]
  live tally = @score.period_hours
  live charge = @score.charge
  live from_moves = life.swings_in(focus.period).count(swing => swing.cause == :move)

  <dl class="figures">
    <div class="within">
      <dt>"Within limits"</dt><dd>{hours(@tally.within)}</dd>
      // This rounds down, so that 100% means every hour.
      <dd>"{@tally.within * 100 / focus.period.hours()}% of the time"</dd>
    </div>
    <div class="outside">
      <dt>"Outside limits"</dt><dd>{hours(@tally.outside())}</dd>
      <dd>"{@tally.damp.with_commas()} damp, {@tally.dry.with_commas()} dry"</dd>
    </div>
    <div class="unknown">
      <dt>"Unknown"</dt><dd>{hours(@tally.unknown)}</dd><dd>"never counted as safe"</dd>
    </div>
    <div class="swing">
      <dt>"Sudden swings"</dt>
      <dd>"{@score.period_swings}"</dd>
      <dd>"{@from_moves} across a move"</dd>
    </div>
    <div class="points">
      <dt>"Points"</dt><dd>{@score.points().with_commas()}</dd>
      <dd>
        "{@charge.hours.steps}×{focus.weights.outside} + "
        "{@charge.hours.unknown}×{focus.weights.unknown} + "
        "{@charge.swing_steps}×{focus.weights.swing}"
      </dd>
    </div>
    if @score.inspected is some(hour) {
      <div class="cleared">
        <dt>"Points cleared"</dt><dd>{@score.cleared.with_commas()}</dd>
        <dd>"inspected {records.calendar.full_day(hour)}"</dd>
      </div>
    }
  </dl>
  <p class="muted working">
    if @score.inspected is none { "Scored: " } else { "Scored since the last inspection: " }
    "{hours(@charge.hours.outside())} outside limits as {steps(@charge.hours.steps)}, "
    "{hours(@charge.hours.unknown)} unknown, and {@charge.swings.with_noun("swing", "swings")} as "
    "{steps(@charge.swing_steps)}. A step is each {percent(step_size)}, or part of it, past the limit."
  </p>
}

fn steps(count: Int) -> Text { count.with_noun("step", "steps") }
