// The story so far, and how to play.
import ./meal { Meal }

pub table blurb(meal: Meal) -> Str {
  :supper  => "The gentlest. The guests are chatty, and a single ending closes each phrase."
  :dinner  => "You overhear much less, the guests vary their word order, and colors take endings too."
  :banquet => "Colors take endings, and the nouns fall into two families, each with endings of its own."
  :feast   => "Like a banquet, but two dishes are twins. You’ll have to say whose, or whether it’s full."
}

// A dialog opens at whatever has the focus, which would otherwise be the button at its foot.
pub view Rules(takes_focus: Bool = false) {
  <div class="rules">
    <h2 tabindex="-1" autofocus={takes_focus}>"You did say you were fluent."</h2>
    <p>
      "Now the interpreter is ill, you don’t know a word, and the host is looking your way. Luckily, the waiter is very patient."
    </p>
    <ol>
      <li>
        <b>"Listen. "</b>
        "The guests tell him to bring a dish to someone, to swap two, or to pour one into another. Each syllable has one meaning."
      </li>
      <li>
        <b>"Experiment. "</b>
        "String tiles into a sentence, and watch what he does. Order matters, and endings mark "
        <i>"what"</i>
        " goes "
        <i>"where"</i>"."
      </li>
      <li>
        <b>"Perform. "</b>
        "The host asks for three arrangements of the table. You get one sentence for each."
      </li>
    </ol>
    <p>
      "If your words fit several dishes, he points to them all and moves nothing. If they aren’t a sentence, he shows you where he got lost. Both use up a turn."
    </p>
  </div>
}

pub view FeastRules() {
  <div class="rules">
    <p>
      "Colors take endings, and there are two families of nouns. Twins have the same vessel and color, so there are three more tiles. Two mean "
      <i>"full"</i>
      " and "
      <i>"empty"</i>
      ", and go where colors do. The third is " <i>"-’s"</i>
      ", which follows a guest: the Fox’s cup is any cup that’s in front of the Fox just then. A vessel takes a color, full, empty or an owner, but never two. Only how the table looks counts, and not which twin is which."
    </p>
  </div>
}
