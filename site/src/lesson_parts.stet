// The pieces that a lesson is shown with, on any screen.
import icons { Icon }
import ../../share/topic { Topic }
import ../../src/lesson { Bulletin }

table icon_for(topic: Topic) -> icons.Drawing {
  :ground    => icons.mountain
  :air       => icons.wind
  :vehicles  => icons.truck
  :isolation => icons.zap
  :blasting  => icons.bomb
  :emergency => icons.siren
  :health    => icons.heart_pulse
  :general   => icons.hard_hat
}

pub view TopicTile(topic: Topic) {
  <span class="tile topic-{topic.name}"><Icon name={icon_for(topic)}/></span>
}

pub view CriticalBadge() {
  <span class="badge danger"><Icon name={icons.triangle_alert}/>"Critical"</span>
}

pub view ResultBadge(is_right: Bool) {
  if is_right {
    <span class="badge success">"Right"</span>
  } else {
    <span class="badge warning">"Missed"</span>
  }
}

// A link to a lesson, as a row of a `ul.lesson-rows`. The children go at its end.
pub view LessonRow(
  to: Href,
  bulletin: Bulletin,
  note: Str,
  is_brought_back: Bool = false,
  children: view(),
) {
  <li>
    <TopicTile topic={bulletin.topic}/>
    <div>
      <a href={to}>{bulletin.title}</a>
      <p>
        if bulletin.is_critical { <CriticalBadge/> }
        if is_brought_back { <span class="badge primary">"Brought back"</span> }
        <small>{note}</small>
      </p>
    </div>
    children()
  </li>
}

// A lesson as a notice on the board. The children go below its title.
pub view Sheet(bulletin: Bulletin, children: view()) {
  <article class="card stack sheet" class.critical={bulletin.is_critical}>
    <div class="row">
      <TopicTile topic={bulletin.topic}/>
      <span class="muted">{bulletin.topic.label}</span>
      if bulletin.is_critical { <span class="end"><CriticalBadge/></span> }
    </div>
    <h1>{bulletin.title}</h1>
    children()
  </article>
}

pub view LessonText(bulletin: Bulletin) { <p class="lesson-text lines">{bulletin.body}</p> }

// Gives "tomorrow" or "in 4 days".
pub fn in_days(days: Int) -> Text {
  if days == 1 { "tomorrow" } else { "in {days} days" }
}
