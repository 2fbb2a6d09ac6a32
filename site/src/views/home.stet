// The first screen, which says what the job is and offers the courses.
import ../map/paths
import ../map/scenery { Scenery }
import ../rules/courses { Course }
import ../rules/street { Street }
import ../rules/taut_line { TautLine }
import ../state/records
import ../state/session
import ./figures { signed_meters }

pub view Home() {
  <main class="home">
    <header>
      <div class="pitch">
        <p class="eyebrow">"A course measurer’s first day"</p>
        <h1>"Measuring a Road Race"</h1>
        <p>
          "Road races are measured by bicycle, with a counter that clicks as the wheel turns. "
          "Calibrate yours, ride the shortest line a runner could take, and nail down the finish."
        </p>
        <p>
          "Then we pull a string tight through the streets. "
          <strong>"If it’s a centimeter short, the course fails."</strong>
        </p>
      </div>
      <Lesson/>
    </header>
    <h2>"Choose a course"</h2>
    <ul class="courses">
      for course in Course.all { <CourseCard course={course}/> }
    </ul>
  </main>
}

view Lesson() {
  road = Street(Course.harbor.plan())

  <figure>
    <svg
      class="land"
      viewBox="176 84 180 116"
      role="img"
      aria-label="A taut line cuts inside two bends, and a ride down the middle goes the long way around"
    >
      <Scenery course={Course.harbor}/>
      <path class="middle" d={paths.line(road.slices.map(slice => slice.center))}/>
      <path class="shortest" d={paths.line(TautLine(road, road.end()).points())}/>
    </svg>
    <figcaption class="legend">
      <span class="key-ride">"A careless ride"</span>
      <span class="key-line">"The runner’s line"</span>
    </figcaption>
  </figure>
}

view CourseCard(course: Course) {
  road = Street(course.plan())
  (low, high) = road.bounds()
  size = high - low + 70.0

  <li>
    <svg class="land" viewBox="{low.x - 35.0} {low.y - 35.0} {size.x} {size.y}" aria-hidden="true">
      <Scenery course={course}/>
    </svg>
    if records.best_margin(course) is some(margin) {
      <p class="best">"Certified · best {signed_meters(margin)} m"</p>
    }
    <div>
      <h3>{course.title}</h3>
      <p>{courses.blurb(course)}</p>
      <p class="muted">"{course.meters.with_commas()} m · {road.bends.size} bends"</p>
      <button class.primary={course == :harbor} on.click={session.begin(course)}>
        "Measure {course.title}"
      </button>
    </div>
  </li>
}
