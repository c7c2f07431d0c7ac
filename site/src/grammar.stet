// How a language puts tiles together. A sentence is a verb and two phrases, and the ending on each
// phrase says whether it's what goes, or where it goes.
import json { Json }
import ./commands { Command, Description, Qualifier, Verb, all_descriptions, commands_from }
import ./dishes { Color, Fullness, Guest, Vessel }

pub type Role is Json = what | goal

// In the hardest languages the nouns fall into two families, each with its own pair of endings.
pub type Family is Json = first | second

// The rules know a tile by its meaning. The player only ever sees its syllable.
pub type Tile is Json =
  | verb(Verb)
  | color(Color)
  | vessel(Vessel)
  | guest(Guest)
  | ending(Role, Family)
  | fullness(Fullness)
  | possessive

// Which family is called the first is arbitrary, so a player's guess at an ending leaves that out.
pub fn Tile.gist(self) -> Tile {
  if self is :ending(role, _) { :ending(role, :first) } else { self }
}

pub type VerbPlace = first | middle | last
pub type OwnerPlace = before | after

pub data Grammar {
  verb_place: VerbPlace,
  is_color_first: Bool,
  // If colors agree, each word of a phrase takes the ending. Otherwise only its last word does.
  do_colors_agree: Bool,
  second_family: List<Tile> = [],
  // A language that has no place for owners has no words for full and empty either.
  owner_place: OwnerPlace? = none,
}

pub const longest_sentence = 9

pub fn Grammar.family(self, noun: Tile) -> Family {
  if @second_family.has(noun) { :second } else { :first }
}

pub fn Grammar.has_tile(self, tile: Tile) -> Bool {
  match tile {
    :ending(_, :second) => not @second_family.is_empty()
    :fullness(_) | :possessive => @owner_place is not none
    else => true
  }
}

fn Grammar.can_describe(self, description: Description) -> Bool {
  @owner_place is not none or description.qualifier is none | some(:color(_))
}

pub fn Grammar.can_say(self, command: Command) -> Bool {
  command.descriptions().all(description => @can_describe(description))
}

pub fn Grammar.commands(self) -> List<Command> {
  claim every command: Command { result.has(command) == @can_say(command) }

  commands_from(all_descriptions().filter(description => @can_describe(description)))
}

fn word_for(qualifier: Qualifier) -> Tile {
  match qualifier {
    :color(color) => :color(color)
    :fullness(fullness) => :fullness(fullness)
    :owner(guest) => :guest(guest)
  }
}

fn Grammar.phrase(self, noun: Tile, qualifier: Qualifier?, role: Role) -> List<Tile> {
  ending = Tile.ending(role, @family(noun))
  word = word_for(qualifier else return [noun, ending])
  if qualifier is some(:owner(_)) {
    if @owner_place == :after { return [noun, ending, word, :possessive] }
    return [word, :possessive, noun, ending]
  }

  (first, second) = if @is_color_first { (word, noun) } else { (noun, word) }
  if @do_colors_agree { [first, ending, second, ending] } else { [first, second, ending] }
}

fn Grammar.phrase_for(self, command: Command, role: Role) -> List<Tile> {
  match (command, role) {
    (:bring(_, guest), :goal) => @phrase(:guest(guest), none, role)
    (:swap(_, goal) | :pour(_, goal), :goal) => @phrase(:vessel(goal.vessel), goal.qualifier, role)
    (_, :what) => @phrase(:vessel(command.what().vessel), command.what().qualifier, role)
  }
}

// The endings tell the two phrases apart, so either may lead.
pub fn Grammar.say(self, command: Command, leading: Role) -> List<Tile> {
  claim 1 <= result.size <= longest_sentence
  claim @can_say(command) == every tile in result { @has_tile(tile) }

  verb: List<Tile> = [:verb(command.verb())]
  first = @phrase_for(command, leading)
  second = @phrase_for(command, if leading == :what { :goal } else { :what })
  match @verb_place {
    :first => verb + first + second
    :middle => first + verb + second
    :last => first + second + verb
  }
}

// No sentence can be read in two ways, in any grammar.
pub proof fn has_one_meaning(
  grammar: Grammar,
  a: Command,
  a_leading: Role,
  b: Command,
  b_leading: Role,
) {
  claim if grammar.say(a, a_leading) == grammar.say(b, b_leading) { a == b }
}

pub fn Grammar.can_mean(self, sentence: [Tile], command: Command) -> Bool {
  @say(command, :what) == sentence or @say(command, :goal) == sentence
}

fn is_mentioned(description: Description, sentence: [Tile]) -> Bool {
  sentence.has(:vessel(description.vessel))
    and (description.qualifier is not some(qualifier) or sentence.has(word_for(qualifier)))
}

proof fn mentions(grammar: Grammar, command: Command, leading: Role) {
  claim every named in command.descriptions() { is_mentioned(named, grammar.say(command, leading)) }
}

// Only a few commands can be made of the words that he has heard, so the waiter tries them all.
pub fn Grammar.understand(self, sentence: [Tile]) -> Command? {
  claim every command: Command {
    (result == command)
      == (@can_say(command) and any leading: Role { @say(command, leading) == sentence })
  }

  mentioned =
    all_descriptions().filter(named => @can_describe(named) and is_mentioned(named, sentence))
  candidates = commands_from(mentioned)
  prove every command: Command {
    if @can_say(command) and @can_mean(sentence, command) { candidates.has(command) }
  } by {
    mentions(self, command, :what)
    mentions(self, command, :goal)
  }

  meant = try candidates.first_where(command => @can_mean(sentence, command))
  prove every command: Command {
    if @can_mean(sentence, command) { command == meant }
  } by {
    spec leading: Role = if @say(meant, :what) == sentence { :what } else { :goal }
    has_one_meaning(self, meant, leading, command, :what)
    has_one_meaning(self, meant, leading, command, :goal)
  }

  meant
}

// How many tiles make sense as the start of some sentence.
pub fn Grammar.follows(self, sentence: [Tile]) -> Int {
  claim 0 <= result <= sentence.size
  claim any command: Command {
    @can_say(command)
      and any leading: Role { @say(command, leading).starts_with(sentence[..result]) }
  }

  claim result == sentence.size or every command: Command {
    not @can_say(command) or every leading: Role {
      not @say(command, leading).starts_with(sentence[..result + 1])
    }
  }

  var most = 0
  known = @commands()
  prove known.has(:bring(Description { vessel: :cup }, :fox))
  for at, command in known {
    invariant every earlier in known[..at] {
      every leading: Role { shared_start(sentence, @say(earlier, leading)) <= most }
    }

    most = max(most, shared_start(sentence, @say(command, :what)))
    most = max(most, shared_start(sentence, @say(command, :goal)))
  }

  most
}

fn shared_start(a: [Tile], b: [Tile]) -> Int {
  claim 0 <= result <= min(a.size, b.size)
  claim every n in 0..=a.size { b.starts_with(a[..n]) == (n <= result) }

  var count = 0
  while count < min(a.size, b.size) and a[count] == b[count] { count += 1 }
  count
}
