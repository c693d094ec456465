// The parts of a workaround, which several screens draw.
import icons { Icon }
import ../../share/model { System, Workaround }
import ../../share/outage { Outage }
import ./lookup

pub view Steps(workaround: Workaround) {
  live steps = workaround.steps.lines().filter(line => not line.is_blank()).map(line => Text(line))

  match @steps {
    [] => {}
    [only] => <p class="steps">{only}</p>
    else => <ol class="steps">
      for at, step in @steps key at { <li>{step}</li> }
    </ol>
  }
}

pub view Needs(systems: [System], workaround: Workaround) {
  live names = lookup.system_names(systems, workaround.needs)

  <p class="needs">
    if @names.is_empty() { "Needs no system" } else { "Needs {@names.join(" + ")}" }
  </p>
}

// Says why a workaround can't be used, by the shortest chain from it to a system that has failed.
// Its steps are left out, so that nobody follows them by mistake.
pub view RuledOut(systems: [System], outage: Outage, workaround: Workaround) {
  live chains = workaround.needs.map(need => outage.chain(need)).filter(it => not it.is_empty())
  live chain = @chains.min_by(it => it.size) else []

  <li class="ruled-out">
    <Icon name={icons.ban} aria-label="Ruled out"/>
    <div>
      <s>{workaround.title}</s>
      " "
      <small>"needs {lookup.names_in_given_order(systems, @chain).join(" → ")}"</small>
    </div>
  </li>
}
