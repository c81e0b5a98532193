// The controls for one clause. Each sends a whole new clause, so none is ever half filled in.
import ../presets
import ../rules/clause { Clause, share_of }
import ../rules/quality { Profile }
import ../rules/tree { Measure }
import ../wording
import ./fields { LevelSlider, Slider }
import ./profile_editor { ProfileEditor }

pub view ClauseEditor(clause: Clause, on.edit: Clause) {
  var latest_second_half: Profile? = none

  // It follows the clause and not the buttons, since Undo or another tab can change that too.
  task remember_second_half {
    restart on clause

    if clause is :one_and_other(_, other) { @latest_second_half = other }
  }

  if subject_of(clause) is some((scope, profile)) {
    <div class="segmented" role="group" aria-label="Who it's about">
      for choice in Scope.all {
        <button
          class="small"
          aria-pressed={choice == scope}
          on.click={if choice != scope { on.edit(about(choice, profile, @latest_second_half)) }}
        >
          {choice.label}
        </button>
      }
    </div>
  }
  match clause {
    :either_parent(profile) => <ProfileEditor
      who="Either parent"
      profile={profile}
      on.edit={on.edit(:either_parent(value))}
    />
    :both_parents(profile) => <ProfileEditor
      who="Each parent"
      profile={profile}
      on.edit={on.edit(:both_parents(value))}
    />
    :one_and_other(one, other) => {
      <ProfileEditor
        who="One parent"
        profile={one}
        on.edit={on.edit(:one_and_other(value, other))}
      />
      <ProfileEditor who="The other" profile={other} on.edit={on.edit(:one_and_other(one, value))}/>
    }
    :related_at_most(limit) => {
      <Slider
        aria-label="Most relatedness"
        min="0"
        max="8"
        at={limit}
        reading={wording.percent(share_of(limit))}
        on.move={on.edit(:related_at_most(value))}
      />
      <small>
        "Full siblings are 50% related, half siblings 25% and first cousins 12.5%. A pair with unknown ancestry can break the limit, but can't be shown to meet it."
      </small>
    }
    :flower_together(count) => {
      <Slider
        aria-label="Least months together"
        min="1"
        max="6"
        at={count}
        reading={count.with_noun("month")}
        on.move={on.edit(:flower_together(value))}
      />
      <small>"A cocoa flower lasts about a day, so both trees have to be in flower at once."</small>
    }
    :average_at_least(measure, level) => {
      <select
        aria-label="What's averaged"
        value={measure}
        on.change={on.edit(:average_at_least(value, value.good))}
      >
        for choice in Measure.all {
          <option value={choice.name}>{wording.capitalized(choice.label)}</option>
        }
      </select>
      <LevelSlider
        label="Least average"
        measure={measure}
        level={level}
        on.move={on.edit(:average_at_least(measure, value))}
      />
    }
  }
}

table Scope     | label: Str {
  either        | "Either"
  both          | "Both"
  one_and_other | "One and the other"
}

// Who a clause is about, and the first thing that it asks. It's none for a clause about the pair.
fn subject_of(clause: Clause) -> (Scope, Profile)? {
  match clause {
    :either_parent(profile) => (Scope.either, profile)
    :both_parents(profile) => (Scope.both, profile)
    :one_and_other(one, _) => (Scope.one_and_other, one)
    else => none
  }
}

fn about(scope: Scope, profile: Profile, second_half: Profile?) -> Clause {
  match scope {
    :either => :either_parent(profile)
    :both => :both_parents(profile)
    :one_and_other => :one_and_other(profile, second_half else [presets.another_quality(profile)])
  }
}
