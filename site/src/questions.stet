// The key as she sees it: the answers so far, and the question in hand.
import icons { Icon }
import ./desk
import ./evidence { Answer, choices }
import ./facts { Question }
import ./gestures
import ./key { Move }
import ./query { supposition }

pub view Questions() {
  live answers = desk.key.answers

  <ol class="key" aria-label="The key">
    for answer in @answers key answer.question() {
      if gestures.reopened == answer.question() {
        <Asking question={answer.question()}/>
      } else {
        <Answered answer={answer}/>
      }
    }
    if gestures.reopened is none and desk.asking is some(question) {
      <Asking key={question} question={question}/>
    }
  </ol>
}

view Answered(answer: Answer) {
  live mark: Text? = if desk.entry.marked.has(answer) { "from the direction" } else { none }

  <li class="answered" class.unknown={answer is :unknown(_)}>
    <button
      class="plain"
      aria-label="Change {answer.question().name}: {answer.label()}"
      aria-description={@mark}
      on.click={desk.reopen(answer.question())}
    >
      <span class="topic">{answer.question().name}</span>
      <span class="reply">
        <span class="given">{answer.label()}</span>
        if @mark is some(mark) { <span class="mark">{mark}</span> }
      </span>
      <span class="change"><Icon name={icons.pencil}/>"change"</span>
    </button>
  </li>
}

view Asking(question: Question) {
  <li class="asking" id="whole-step">
    if supposition(question, desk.key.answers) is some(words) { <p class="supposing">{words}</p> }
    <h2 id="step" tabindex="-1">{question.prompt}</h2>
    <div class="choices" role="group" aria-labelledby="step">
      for at, answer in choices(question) key at { <Choice answer={answer}/> }
    </div>
    if gestures.reopened is none { <OrdinaryRest/> }
  </li>
}

view Choice(answer: Answer) {
  <MoveButton
    move={:answer(answer)}
    class="choice"
    class.unknown={answer is :unknown(_)}
    aria-label={answer.label()}
    aria-current={desk.key.answers.has(answer)}
  >
    {answer.label()}
  </MoveButton>
}

view OrdinaryRest() {
  <MoveButton
    move={:ordinary_rest}
    class="short-cut"
    aria-label="The rest is ordinary"
    aria-keyshortcuts="O"
  >
    <kbd>"o"</kbd>
    <span class="invitation">"The rest is ordinary"</span>
    <Icon name={icons.fast_forward}/>
  </MoveButton>
}

// It says where its move leads, and has the plate show that while she points at it.
view MoveButton(move: Move, children: view(), ...button) {
  live left = desk.left_by(move)
  live outcome = if @left is [only] { "{only.title}" } else { "{@left.size} left" }

  <button
    class="plain"
    aria-description={@outcome}
    on.click={desk.make(move)}
    on.pointermove={if not event.touch { gestures.consider(move) }}
    on.pointerleave={gestures.consider(none)}
    on.focus={gestures.consider(move)}
    on.blur={gestures.consider(none)}
    ...
  >
    children()
    <span class="outcome">{@outcome}</span>
  </button>
}
