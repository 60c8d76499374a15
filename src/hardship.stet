// The hardship score, and the recount that works it out student by student.
import ./session { Period, Session, Student }
import ./timetable { is_complete }

pub table Burden | points: Int | label: Str {
  third_in_a_day | 100         | "Exams after a day's second"
  back_to_back   | 10          | "Pairs back to back"
  same_day       | 5           | "Other pairs on one day"
  next_day       | 1           | "Pairs on consecutive days"
}

// How often each burden falls on a student, for all students together.
pub data Hardship {
  third_in_a_day: Size = 0,
  back_to_back: Size = 0,
  same_day: Size = 0,
  next_day: Size = 0,
}

pub fn Hardship.count(self, burden: Burden) -> Size {
  match burden {
    :third_in_a_day => @third_in_a_day
    :back_to_back => @back_to_back
    :same_day => @same_day
    :next_day => @next_day
  }
}

fn Hardship.add(edit self, burden: Burden) {
  match burden {
    :third_in_a_day => @third_in_a_day += 1
    :back_to_back => @back_to_back += 1
    :same_day => @same_day += 1
    :next_day => @next_day += 1
  }
}

pub fn Hardship.score(self) -> Int {
  Burden.third_in_a_day.points * @third_in_a_day
    + Burden.back_to_back.points * @back_to_back
    + Burden.same_day.points * @same_day
    + Burden.next_day.points * @next_day
}

// Returns the burden of sitting exams in both of two periods, if there is one.
pub fn pair_burden(periods: [Period], earlier: Size, later: Size) -> Burden? {
  require earlier < later < periods.size

  match periods[later].day() - periods[earlier].day() {
    0 => if later == earlier + 1 { :back_to_back } else { :same_day }
    1 => :next_day
    else => none
  }
}

pub fn recount(session: Session, period_of: [Size]) -> Hardship {
  proved require is_complete(session, period_of)
  claim result.score() == total_hardship(session, period_of)
  claim every burden: Burden {
    result.count(burden) == total_count(session, period_of, burden)
  }

  var hardship = Hardship {}
  for student in session.students {
    add_student(edit hardship, session.periods, student.papers.map(paper => period_of[paper]))
  }

  hardship
}

// `exams` has the period of each of one student's exams, in any order.
fn add_student(edit hardship: Hardship, periods: [Period], exams: [Size]) {
  proved require every exam in exams { exam < periods.size }
  claim hardship.score()
    == (old hardship).score() + exams.sum(exam => exam_hardship(periods, exams, exam))
  claim every burden: Burden {
    hardship.count(burden)
      == (old hardship).count(burden) + exams.sum(exam => exam_count(periods, exams, exam, burden))
  }

  for exam in exams { add_exam(edit hardship, periods, exams, exam) }
}

fn add_exam(edit hardship: Hardship, periods: [Period], exams: [Size], exam: Size) {
  proved require exam < periods.size
  claim hardship.score() == (old hardship).score() + exam_hardship(periods, exams, exam)
  claim every burden: Burden {
    hardship.count(burden)
      == (old hardship).count(burden) + exam_count(periods, exams, exam, burden)
  }

  for at, other in exams {
    invariant hardship.score()
      == (old hardship).score() + exams[..at].sum(each => pair_hardship(periods, each, exam))
    invariant every burden: Burden {
      hardship.count(burden)
        == (old hardship).count(burden)
          + exams[..at].count(each => is_pair(periods, each, exam, burden))
    }

    if other < exam and pair_burden(periods, other, exam) is some(burden) { hardship.add(burden) }
  }

  day = periods[exam].day()
  if exams.count(other => other < exam and periods[other].day() == day) >= 2 {
    hardship.add(:third_in_a_day)
  }
}

// What the score means. The claims use this, so it shares no points or rules with the code above.

pub spec fn total_hardship(session: Session, period_of: [Size]) -> Int {
  session.students.sum(student => student_hardship(session.periods, period_of, student))
}

spec fn student_hardship(periods: [Period], period_of: [Size], student: Student) -> Int {
  exams = student.papers.map(paper => period_of.get(paper) else 0)
  exams.sum(exam => exam_hardship(periods, exams, exam))
}

// Each exam is charged for the student's exams that come before it.
spec fn exam_hardship(periods: [Period], exams: [Size], exam: Int) -> Int {
  earlier_today = exams.count(other => other < exam and days_apart(periods, other, exam) == 0)
  exams.sum(other => pair_hardship(periods, other, exam)) + if earlier_today >= 2 { 100 } else { 0 }
}

spec fn pair_hardship(periods: [Period], other: Int, exam: Int) -> Int {
  if other >= exam { return 0 }
  if days_apart(periods, other, exam) == 0 {
    return if exam == other + 1 { 10 } else { 5 }
  }

  if days_apart(periods, other, exam) == 1 { 1 } else { 0 }
}

// How often a burden falls on a student, for all students together.
pub spec fn total_count(session: Session, period_of: [Size], burden: Burden) -> Int {
  session.students.sum(student => student_count(session.periods, period_of, student, burden))
}

spec fn student_count(
  periods: [Period],
  period_of: [Size],
  student: Student,
  burden: Burden,
) -> Int {
  exams = student.papers.map(paper => period_of.get(paper) else 0)
  exams.sum(exam => exam_count(periods, exams, exam, burden))
}

spec fn exam_count(periods: [Period], exams: [Size], exam: Int, burden: Burden) -> Int {
  earlier_today = exams.count(other => other < exam and days_apart(periods, other, exam) == 0)
  exams.count(other => is_pair(periods, other, exam, burden))
    + if burden == :third_in_a_day and earlier_today >= 2 { 1 } else { 0 }
}

spec fn is_pair(periods: [Period], other: Int, exam: Int, burden: Burden) -> Bool {
  match burden {
    :third_in_a_day => false
    :back_to_back => other + 1 == exam and days_apart(periods, other, exam) == 0
    :same_day => other + 1 < exam and days_apart(periods, other, exam) == 0
    :next_day => other < exam and days_apart(periods, other, exam) == 1
  }
}

spec fn days_apart(periods: [Period], earlier: Int, later: Int) -> Int? {
  (try periods.get(later)).date.day_number() - (try periods.get(earlier)).date.day_number()
}
