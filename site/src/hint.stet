// The line under the stage that suggests what to try next.
import ./game
import ./rules/lessons { Lesson }

pub view Hint() {
  live learned = game.sitting.learned

  <div class="hint">
    <p role="status">
      if game.sitting.next_lesson() is some(lesson) {
        <strong>{lesson.title}</strong>
        " {lesson.hint}"
      } else {
        <strong>"That's the knack."</strong>
        " A walk like this one gave George de Mestral the idea for Velcro. Now try Walk home."
      }
    </p>
    <div class="pips" role="img" aria-label="{@learned.size} of {Lesson.all.size} things tried">
      for lesson in Lesson.all { <span class.done={@learned.has(lesson)}></span> }
    </div>
  </div>
}
