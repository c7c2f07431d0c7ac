// What the guests are overheard to say to the waiter, before the player's first experiment.
import random { Rng }
import ./asking { Means, ask_by_color, possible_deeds, ways_to_ask }
import ./chance { pick }
import ./commands { Command, Description, Verb }
import ./dishes { Deed, Guest, Table, Vessel }
import ./grammar { Grammar, Role }
import ./laying { can_be_parted, lay_table, lay_twins }
import ./meal { Cue, Recipe }
import ./waiter { Exchange, hear }

// The overheard remarks are the most varied of this many conversations.
const conversations_tried = 24

pub data Remark { speaker: Guest, exchange: Exchange }

pub fn overhear(recipe: Recipe, grammar: Grammar, edit rng: Rng) -> List<Remark> {
  var conversations = List<List<Remark>>()
  for _ in 0..conversations_tried { conversations.push(converse(recipe, grammar, edit rng)) }
  conversations.max_by(remarks => variety(remarks)) else panic("no conversation was tried")
}

// How many different tiles the player sees the waiter act on.
fn variety(remarks: [Remark]) -> Int {
  obeyed = remarks.filter(remark => remark.exchange.response is :does(_))
  Set.of(obeyed.flat_map(remark => remark.exchange.sentence)).size
}

fn converse(recipe: Recipe, grammar: Grammar, edit rng: Rng) -> List<Remark> {
  var laid = if recipe.has_twins { lay_twins(edit rng) } else { lay_table(edit rng) }
  var remarks = List<Remark>()
  speakers = rng.sample(Guest.all, 4)
  habit = pick(Role.all, edit rng)
  for i, cue in recipe.cues {
    leading = if recipe.do_phrases_vary { pick(Role.all, edit rng) } else { habit }
    command = command_on(cue, laid, remarks, edit rng)
    exchange = hear(grammar, laid, grammar.say(command, leading))
    laid = exchange.after
    remarks.push(Remark { speaker: speakers[i % speakers.size], exchange })
  }

  remarks
}

fn command_on(cue: Cue, laid: Table, earlier: [Remark], edit rng: Rng) -> Command {
  deeds = match cue {
    :bring => possible_deeds(:bring, laid)
    :bring_again => possible_deeds(:bring, laid).filter(deed => brings_again(deed, earlier))
    :swap => possible_deeds(:swap, laid)
    :pour => possible_deeds(:pour, laid)
    :vague => return vague_command(laid, edit rng)
    :swap_by_owner => return command_using(:swap, :owner, laid, edit rng)
    :pour_by_fullness => return command_using(:pour, :fullness, laid, edit rng)
  }

  // A color doesn't single a twin out.
  clear = deeds.filter(deed => not deed.dishes().any(i => laid.is_twin(laid.dishes[i])))
  ask_by_color(pick(clear, edit rng), laid)
}

fn brings_again(deed: Deed, earlier: [Remark]) -> Bool {
  :bring(dish, _) = deed else return false
  earlier.any(remark => remark.exchange.response is :does(:bring(brought, _)) and brought == dish)
}

fn vague_command(laid: Table, edit rng: Rng) -> Command {
  shared = Vessel.all.filter(vessel => laid.dishes.count(dish => dish.vessel == vessel) > 1)
  :bring(Description { vessel: pick(shared, edit rng) }, pick(Guest.all, edit rng))
}

// A remark that he'll obey. If it can, it uses the means on a twin, which shows what they're for.
fn command_using(verb: Verb, means: Means, laid: Table, edit rng: Rng) -> Command {
  commands = possible_deeds(verb, laid)
    .filter(deed => can_be_parted(laid.after(deed)))
    .flat_map(deed => ways_to_ask(deed, laid))
    .filter(command => means.is_used_by(command))
  twins = laid.dishes.filter(dish => laid.is_twin(dish))
  telling = commands.filter(command => {
    command.descriptions().any(named => means.is_in(named) and twins.any(twin => named.fits(twin)))
  })

  pick(if telling.is_empty() { commands } else { telling }, edit rng)
}
