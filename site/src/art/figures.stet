// Works out how everyone should be standing just now, and draws them.
import ../rules/calendar { hour_of }
import ../rules/cast { Brother, Who }
import ../rules/grounds { are_close, bed_place, stall_count }
import ../rules/playback { Playback }
import ./colors
import ./frame { Frame }
import ./goose { Stance, draw_cure, draw_goose }
import ./lettering
import ./monk { Pose, draw_bedhead, draw_monk, draw_quilt, folded_hands }
import ./motion { Point, hump, point_at }
import ./pen { Pen }
import ./tools { Job, job_of }

const hop_length = 5.0
const startled_length = 8.0
const comfort_length = 17.0

// A brother who's in bed is this much lower than one who's standing.
const tucked_in = 24.0

pub fn draw_beds(pen: Pen, frame: Frame) {
  for stall in 0..stall_count {
    pen.at(point_at(bed_place(stall)), () => {
      draw_bedhead(pen)
      draw_quilt(pen, frame.year.choir.seats[stall])
    })
  }
}

pub fn draw_everyone(pen: Pen, frame: Frame, playback: Playback) {
  for who in Who.all.sorted_by(who => frame.year.whereabouts.place_of(who).y) {
    (x, y) = playback.position_of(who)
    pen.at((x, y - hop_of(who, frame)), () => {
      match Brother.of(who) {
        some(brother) if is_in_bed(brother, frame) => draw_sleeper(pen, brother)
        some(brother) => draw_brother(pen, brother, frame, playback)
        none => draw_agnes(pen, frame, playback)
      }
    })
  }
}

// The top of someone's head, from their feet, as they stand. Only the goose's is to one side.
pub fn crown_offset(who: Who, faces_left: Bool = false) -> Point {
  if who == :goose {
    (if faces_left { -17.0 } else { 17.0 }, -75.0)
  } else {
    (0.0, -104.0)
  }
}

// The top of someone's head, in the picture.
pub fn crown_of(who: Who, frame: Frame, playback: Playback) -> Point {
  (x, y) = playback.position_of(who)
  (across, down) =
    crown_offset(who, faces_left: who == :goose and goose_faces_left(frame, playback))
  is_tucked_in = Brother.of(who) is some(brother) and is_in_bed(brother, frame)
  (x + across, y + down + if is_tucked_in { tucked_in } else { -hop_of(who, frame) })
}

// The louder the hiccup, the higher the hop.
pub fn hop_of(who: Who, frame: Frame) -> F64 {
  hiccup = frame.recent(hop_length).last_where(recent => recent.who == who) else return 0.0
  (8.0 + 0.3 * F64(hiccup.loudness)) * hump(frame.since(hiccup.tick), 0.0, hop_length)
}

fn is_startled(who: Who, frame: Frame) -> Bool {
  frame.recent(startled_length).any(hiccup => hiccup.who == who)
}

fn is_in_bed(brother: Brother, frame: Frame) -> Bool {
  frame.year.whereabouts.place_of(brother) == bed_place(frame.year.choir.stall_of(brother))
}

fn draw_sleeper(pen: Pen, brother: Brother) {
  pen.at((0.0, tucked_in - 82.0), turn: 0.15, () => monk.draw_sleeping_head(pen, brother))
  draw_quilt(pen, brother)
}

fn draw_brother(pen: Pen, brother: Brother, frame: Frame, playback: Playback) {
  (across, down) = playback.velocity_of(brother)
  job: Job? = if hour_of(frame.tick) == :work { job_of(brother, frame.season()) } else { none }
  var pose = if job is some(doing) {
    tools.pose_for(doing, frame.now)
  } else if across != 0 or down != 0 {
    Pose { gaze: F64(across).sign(), stride: (frame.now * 1.5 + F64(Int(brother))).sin() }
  } else {
    pose_in_stall(brother, frame)
  }

  if is_startled(brother, frame) { pose.mood = :hiccuping }
  pen.at((0, 0), turn: 0.035 * pose.stride, () => draw_monk(pen, brother, pose))
  if job is some(doing) { tools.draw_tool(pen, doing, pose, frame.now) }
}

// He sings, but breaks off to pat the shoulder of a neighbor who has just hiccuped.
fn pose_in_stall(brother: Brother, frame: Frame) -> Pose {
  here = frame.year.whereabouts.place_of(brother)
  for hiccup in frame.recent(comfort_length) {
    there = frame.year.whereabouts.place_of(hiccup.who)
    if hiccup.who == brother or not are_close(here, there) { continue }
    gaze = F64(there.x - here.x).sign()
    if frame.since(hiccup.tick) < hop_length { return Pose { gaze } }
    pat = (gaze * 50.0, -60.0 + 4.0 * (frame.now * 1.6).sin())
    return Pose {
      gaze,
      hands: if gaze < 0.0 { (pat, folded_hands.1) } else { (folded_hands.0, pat) },
    }
  }

  Pose { mood: if (frame.now * 0.5).sin() > -0.6 { :singing } else { :serene } }
}

fn goose_faces_left(frame: Frame, playback: Playback) -> Bool {
  frame.year.visit() is not none or playback.velocity_of(:goose).0 <= 0
}

fn draw_agnes(pen: Pen, frame: Frame, playback: Playback) {
  is_moving = playback.velocity_of(:goose) != (0, 0)
  errand = frame.year.errand()
  is_on_errand = errand is not none
  is_aloft = frame.year.whereabouts.place_of(:goose).y < grounds.choir_floor
  stance: Stance = if is_moving and (is_on_errand or is_aloft) {
    :flying((frame.now * 2.2).sin())
  } else if hour_of(frame.tick) == :work and not is_moving and not is_on_errand {
    if frame.season() == :winter { :standing } else { :swimming }
  } else {
    :standing
  }

  waddle = if is_moving { 0.1 * (frame.now * 1.8).sin() } else { 0.0 }
  pen.at((0, 0), turn: waddle, flip: goose_faces_left(frame, playback), () => {
    draw_goose(pen, stance, is_startled(:goose, frame))
    if errand is some(offer) { pen.at((46, -56), () => draw_cure(pen, offer.season)) }
  })
}

pub fn draw_name_tag(pen: Pen, brother: Brother, playback: Playback) {
  across = lettering.width_of(brother.called, 17) + 20.0
  pen.at(playback.position_of(brother), () => {
    pen.box((-across / 2.0, 8), across, 34, colors.white, width: 4.0)
    lettering.letter(pen, brother.called, (0, 25), 17)
  })
}
