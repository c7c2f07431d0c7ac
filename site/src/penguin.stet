// The drawing of the waiter. He stands behind the guests, and reaches over their shoulders.
import ./pose { Point, Pose, left_hand_at_rest, right_hand_at_rest }

const shoulder_y = 136.0

pub view Body(pose: Pose) {
  <g class="penguin {pose.mood.name}" transform="translate({pose.waiter_x} 0)">
    <path class="black" d="M -36 100 C -58 140 -60 220 -54 290 H 54 C 60 220 58 140 36 100 Z"/>
    <path class="white" d="M -22 108 C -38 160 -38 230 -34 290 H 34 C 38 230 38 160 22 108 Z"/>
    <path class="studs" d="M 0 146 v 0.1 M 0 164 v 0.1 M 0 182 v 0.1"/>
    <g class="face">
      <ellipse class="black" cy="74" rx="40" ry="42"/>
      <path
        class="white"
        d="M 0 66 C -6 46 -32 48 -31 76 C -30 100 -14 111 0 111 C 14 111 30 100 31 76 C 32 48 6 46 0 66 Z"
      />
      match pose.mood {
        :attentive => <path class="line" d="M -21 75 q 6 6 12 0 M 21 75 q -6 6 -12 0"/>
        :sorry => <path
          class="line"
          d="M -21 78 h 11 M 21 78 h -11 M -23 70 l 12 -6 M 23 70 l -12 -6"
        />
        :pointing | :puzzled => {
          <path class="studs" d="M -15 76 v 0.1 M 15 76 v 0.1"/>
          <path class="line" d="M -21 67 h 11 M 9 63 q 6 -6 13 0"/>
        }
      }
      <path class="beak" d="M -11 87 Q 0 79 11 87 L 0 101 Z"/>
    </g>
    <path class="tie" d="M 0 124 L -18 114 V 134 L 18 114 V 134 Z"/>
    if pose.mood == :puzzled { <text class="query" x="58" y="66">"?"</text> }
  </g>
}

// Draws either the arms that are reaching, or those that are at rest.
pub view Arms(pose: Pose, are_reaching: Bool) {
  <g class="penguin">
    if pose.left_hand.is_far_from(left_hand_at_rest(pose.waiter_x)) == are_reaching {
      <Arm waiter_x={pose.waiter_x} side={-1.0} hand={pose.left_hand} is_pointing={false}/>
    }
    if pose.right_hand.is_far_from(right_hand_at_rest(pose.waiter_x)) == are_reaching {
      <Arm
        waiter_x={pose.waiter_x}
        side={1.0}
        hand={pose.right_hand}
        is_pointing={are_reaching and pose.mood == :pointing}
      />
    }
  </g>
}

view Arm(waiter_x: F64, side: F64, hand: Point, is_pointing: Bool) {
  live shoulder_x = waiter_x + side * 40.0
  live elbow = Point {
    x: (@shoulder_x + hand.x) / 2.0 + side * 38.0,
    y: (shoulder_y + hand.y) / 2.0 + 22.0,
  }

  <path class="sleeve" d="M {@shoulder_x} {shoulder_y} Q {@elbow.x} {@elbow.y} {hand.x} {hand.y}"/>
  <g transform="translate({hand.x} {hand.y})">
    if is_pointing {
      <PointingGlove/>
    } else {
      <ellipse class="white" cx={-side * 7.0} cy="-8" rx="4.5" ry="7"/>
      <circle class="white" r="11"/>
    }
  </g>
}

// Its finger points down, and ends 28 below the origin.
pub view PointingGlove() {
  <path
    class="penguin white"
    d="M -9 -10 H 9 Q 14 0 13 9 Q 10 14 6 11 Q 2 15 -2 11 V 24 Q -6 31 -10 24 V 6 Q -18 2 -9 -10 Z"
  />
}
