// How each brother goes about his work, and what he holds. His feet are at the origin.
import ../rules/calendar { Season }
import ../rules/cast { Who }
import ./colors { dark_wood, slate, straw, water, white }
import ./monk { Pose }
import ./motion { Point, lob }
import ./pen { Pen }

pub type Job =
  | sowing
  | watering
  | reaping
  | patting
  | sweeping
  | shoveling
  | reaching
  | writing
  | ringing
  | frying

pub table job_of(who: Who, season: Season) -> Job {
  :anselm          | :spring => :sowing
  :anselm          | :summer => :watering
  :anselm          | :autumn => :reaping
  :godric          | :winter => :shoveling
  :godric          | _       => :sweeping
  :edmund or :hugo | _       => :reaching
  :felix           | _       => :writing
  :dunstan         | _       => :ringing
  :bruno           | _       => :frying
  _                | _       => :patting
}

pub fn pose_for(job: Job, now: F64) -> Pose {
  swing = 9.0 * (now * 0.6).sin()
  match job {
    :sweeping | :shoveling | :reaping => Pose {
      gaze: -1.0,
      hands: ((-26.0 + swing, -38), (-6, -52)),
    }
    :sowing | :watering | :patting => Pose { gaze: -1.0, hands: ((-36, -52.0 + swing), (8, -42)) }
    :writing => Pose { gaze: -1.0, hands: ((-42.0 + swing * 0.4, -62), (8, -42)) }
    :reaching => Pose { gaze: 1.0, hands: ((-8, -42), (36, -94.0 + swing)) }
    :ringing => Pose { gaze: 1.0, hands: ((27, -46.0 + swing), (29, -68.0 + swing)) }
    :frying => Pose { gaze: 1.0, hands: ((-8, -42), (34, -48.0 - swing * 0.5)) }
  }
}

pub fn draw_tool(pen: Pen, job: Job, pose: Pose, now: F64) {
  hand = if pose.gaze < 0.0 { pose.hands.0 } else { pose.hands.1 }
  pen.at(hand, () => match job {
    :sowing => sprinkle(pen, (-6, 0), straw, now)
    :watering => {
      pen.line([(-14, 16), (-32, 4)], color: slate, width: 6.0)
      pen.box((-16, 4), 24, 20, slate, width: 3.5)
      sprinkle(pen, (-34, 4), water, now)
    }
    :reaping => draw_long_tool(pen, [(-16, 22), (-40, 18), (-62, 32), (-20, 32)], white)
    :sweeping => draw_long_tool(pen, [(-14, 10), (-46, 30), (-22, 40)], straw)
    :shoveling => {
      draw_long_tool(pen, [(-20, 8), (-44, 26), (-30, 42), (-8, 22)], slate)
      pen.oval(
        lob((-34, 20), (-10, -20), 50.0, (now / 10.5).floor_mod(1.0)),
        9,
        7,
        white,
        width: 3.0,
      )
    }
    :writing => pen.blob([(-6, 6), (-3, -14), (12, -30), (8, -10)], white, width: 3.0)
    :frying => {
      pen.line([(4, 0), (12, 0), (16, 5), (40, 5), (45, -1)], width: 6.0)
      pen.oval((29, -4.0 - 34.0 * max((now * 0.6).sin(), 0.0)), 14, 5, straw, width: 3.0)
    }
    :patting | :reaching | :ringing => {}
  })
}

fn draw_long_tool(pen: Pen, head: [Point], color: Str) {
  pen.line([(26, -20), (-20, 22)], color: dark_wood, width: 6.0)
  pen.shape(head, color, width: 3.5)
}

fn sprinkle(pen: Pen, from: Point, color: Str, now: F64) {
  for i in 0..4 {
    fallen = (now * 0.15 + F64(i) / 4.0).floor_mod(1.0)
    pen.dot(lob(from, (from.0 - F64(i) * 5.0, 48), 14.0, fallen), 4, color: color)
  }
}
