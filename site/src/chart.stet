// The courses for a whole drawing. Planning them all takes too long to do at each move of the pen,
// so a chart keeps what it can from one drawing to the next.
import ./course { Course }
import ./gaps { Ink }
import ./stroke { Stroke }
import ./tracing { Waypoint, trace_stroke }

// There's one course for each stroke, in the same order. In a draft, some of the ways back were
// planned for an earlier drawing, and the ink still has that drawing's strokes in it too.
pub type Chart { pub readonly courses: List<Course>, pub readonly is_draft: Bool, ink: Ink }

pub fn Chart.new() -> Chart { Chart { courses: [], is_draft: false, ink: Ink.of([]) } }

pub fn Chart.shows(self, strokes: [Stroke]) -> Bool {
  @courses.size == strokes.size and every i in 0..strokes.size { @courses[i].stroke == strokes[i] }
}

// Plans every way back afresh.
pub fn Chart.plan(edit self, strokes: [Stroke]) {
  claim @shows(strokes) and not @is_draft

  traces = strokes.map(stroke => @trace_of(stroke))
  ink = Ink.of(traces)
  courses = List.filled_by(strokes.size, i => Course(strokes[i], traces[i], ink))
  self = Chart { courses, is_draft: false, ink }
}

// Only plans for the strokes that are new or have grown. The others keep their ways back.
pub fn Chart.draft(edit self, strokes: [Stroke]) {
  claim @shows(strokes) and @is_draft

  var courses = List<Course>()
  for stroke in strokes {
    if @course_of(stroke) is some(course) {
      courses.push(course)
    } else {
      along = trace_stroke(stroke)
      @ink.add(along)
      courses.push(Course(stroke, along, @ink))
    }
  }

  (@courses, @is_draft) = (courses, true)
}

fn Chart.course_of(self, stroke: Stroke) -> read Course? {
  @courses.first_where(course => course.stroke == stroke)
}

fn Chart.trace_of(self, stroke: Stroke) -> List<Waypoint> {
  if @course_of(stroke) is some(course) { course.along } else { trace_stroke(stroke) }
}
