// The controls for the qualities that one tree has to have.
import icons { Icon }
import ../farm
import ../presets
import ../rules/answer { Answer }
import ../rules/pedigree { TreeId }
import ../rules/quality { Profile, Quality, fits }
import ../rules/tree { Level, Measure, Month }
import ../session
import ../wording
import ./fields { LevelSlider }

pub view ProfileEditor(who: Str, profile: Profile, on.edit: Profile) {
  fn replace_at(at: Size, qualities: [Quality]) {
    on.edit(profile[..at] + qualities + profile[at + 1..])
  }

  <div class="profile" role="group" aria-label={who} tabindex="-1">
    <header>
      <h3>"{who} has"</h3>
      <button
        class="ghost small"
        aria-label="{who}: add a quality"
        on.click={on.edit(profile + [presets.another_quality(profile)])}
      >
        <Icon name={icons.plus}/>"and"
      </button>
    </header>
    for at, quality in profile key at {
      name = "{who}, quality {at + 1}"
      <div class="quality">
        <QualityFields name={name} quality={quality} on.edit={replace_at(at, [value])}/>
        if profile.size > 1 {
          <button
            class="ghost icon small"
            aria-label="{name}: remove"
            on.click={replace_at(at, [])}
          >
            <Icon name={icons.x}/>
          </button>
        }
      </div>
    }
    <small class="fitting">{who_fits(profile)}</small>
  </div>
}

fn who_fits(profile: Profile) -> Text {
  (sure, unsure) = (names_with(profile, :yes), names_with(profile, :unsure))
  perhaps = if unsure.is_empty() { "" } else { " {wording.listed(unsure)} might." }
  match sure.size {
    0 => "No tree is known to fit.{perhaps}"
    1 => "Only {sure[0]} fits.{perhaps}"
    else => "{sure.size} trees fit: {wording.listed(sure)}.{perhaps}"
  }
}

fn names_with(profile: Profile, answer: Answer) -> List<Text> {
  trees = session.standing.filter(tree => fits(session.pedigree, tree, profile) == answer)
  trees.map(tree => session.name(tree.id))
}

// What a quality can be about. Choosing a topic starts the quality over.
data Topic { label: Text, first_draft: Quality }

const topics: List<Topic> = Measure.all.map(it => Topic {
  label: wording.capitalized(it.label),
  first_draft: :at_least(it, it.good),
})
  + [
    Topic { label: "Flowers in", first_draft: :flowers_in(:may) },
    Topic { label: "Ancestry from", first_draft: :descends_from(0) },
    Topic { label: "No ancestry from", first_draft: :free_of(0) },
    Topic { label: "Fully recorded ancestry", first_draft: :fully_recorded },
  ]

fn topic_of(quality: Quality) -> Size {
  match quality {
    :at_least(measure, _) | :at_most(measure, _) => Int(measure)
    :flowers_in(_) => Measure.all.size
    :descends_from(_) => Measure.all.size + 1
    :free_of(_) => Measure.all.size + 2
    :fully_recorded => Measure.all.size + 3
  }
}

view QualityFields(name: Str, quality: Quality, on.edit: Quality) {
  <div class="fields">
    <select
      aria-label={name}
      value={topic_of(quality)}
      on.change={on.edit(topics[value].first_draft)}
    >
      for at, topic in topics key at { <option value={at}>{topic.label}</option> }
    </select>
    match quality {
      :at_least(measure, level) | :at_most(measure, level) => {
        bound = if quality is :at_most(_, _) { Bound.at_most } else { Bound.at_least }
        <select
          aria-label="{name}: bound"
          value={bound}
          on.change={on.edit(bounded(value, measure, level))}
        >
          <option value="at_least">"at least"</option>
          <option value="at_most">"at most"</option>
        </select>
        <LevelSlider
          label="{name}: level"
          measure={measure}
          level={level}
          on.move={on.edit(bounded(bound, measure, value))}
        />
      }
      :flowers_in(month) => <select
        aria-label="{name}: month"
        value={month}
        on.change={on.edit(:flowers_in(value))}
      >
        for choice in Month.all { <option value={choice.name}>{choice.label}</option> }
      </select>
      :descends_from(founder) => <FounderPicker
        name={name}
        founder={founder}
        on.pick={on.edit(:descends_from(value))}
      />
      :free_of(founder) => <FounderPicker
        name={name}
        founder={founder}
        on.pick={on.edit(:free_of(value))}
      />
      :fully_recorded => {}
    }
  </div>
}

type Bound = at_least | at_most

fn bounded(bound: Bound, measure: Measure, level: Level) -> Quality {
  if bound == :at_least { :at_least(measure, level) } else { :at_most(measure, level) }
}

view FounderPicker(name: Str, founder: TreeId, on.pick: TreeId) {
  <select aria-label="{name}: founder" value={founder} on.change={on.pick(value)}>
    for id in farm.founders { <option value={id}>{farm.name(id)}</option> }
  </select>
}
