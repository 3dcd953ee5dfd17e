// Bars that run from birth to 18, and show what's allowed at each age, with a mark for each child.
import time { Date }
import ../../share/ages
import ../../share/rulings { Limit, Limits, Verdict }
import ../../src/children { Child }
import ./verdicts
import ./wording

pub data Bar { label: Text, limits: Limits }

// The chart goes on through the year of being 18, so that "From 18" has a width.
const span = ages.oldest_age + 12

fn percent(months: Int) -> F64 { F64(months.clamp(0, span)) * 100.0 / F64(span) }

fn start_of(limit: Limit) -> Int {
  if limit is :from(age) { age } else { span }
}

pub view AgeChart(bars: [Bar], children: [Child], today: Date) {
  <div class="age-chart">
    for i, bar in bars key i {
      <div class="bar-label">
        <b>{bar.label}</b>
        <small>{wording.limits(bar.limits)}</small>
      </div>
      <div class="bar" aria-hidden="true">
        <Stretches limits={bar.limits}/>
        for child in children {
          <span
            class="child-mark"
            style.left="{percent(ages.months_old(child.details.born, today))}%"
          >
            <b>{child.details.name.chars.list().first() else ' '}</b>
          </span>
        }
      </div>
    }
    <div class="axis" aria-hidden="true">
      for year in 0..=18 by 2 { <span style.left="{percent(year * 12)}%">{year}</span> }
    </div>
  </div>
}

view Stretches(limits: Limits) {
  (with_adult, alone) = (start_of(limits.with_adult), start_of(limits.alone))

  <Stretch
    verdict={if limits.with_adult is :not_ever { :not_ever } else { :not_yet }}
    months={with_adult}
  />
  <Stretch verdict={:with_adult} months={alone - with_adult}/>
  <Stretch verdict={:alone} months={span - alone}/>
}

view Stretch(verdict: Verdict, months: Int) {
  if months > 0 {
    <span
      class="stretch is-{verdict.name}"
      style.flex-grow="{months}"
      title={verdicts.label(verdict)}
    >
      if months >= 18 { <verdicts.VerdictIcon verdict={verdict}/> }
    </span>
  }
}
