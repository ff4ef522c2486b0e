// What the screens work out from a strip that the server has sent.
import /share/scene { Scene }
import /src/strips { ShownPanel, ShownStrip }

pub fn panel_at(strip: ShownStrip, position: Size) -> ShownPanel? {
  if strip.slots.get(position)?.status is some(:written(written)) { written } else { none }
}

pub fn scenes(strip: ShownStrip) -> List<Scene?> {
  claim result.size == strip.slots.size
  claim every i, slot in strip.slots {
    if slot.position == i {
      result[i] == if slot.status is :written(written) { some(written.panel.scene) } else { none }
    }
  }

  strip.slots.map(slot => panel_at(strip, slot.position)?.panel.scene)
}

pub fn written_count(strip: ShownStrip) -> Int {
  strip.slots.count(slot => slot.status is :written(_))
}

pub fn is_finished(strip: ShownStrip) -> Bool { written_count(strip) == strip.slots.size }

// The position of the panel that the reader holds.
pub fn my_claim(strip: ShownStrip) -> Size? {
  strip.slots.first_where(slot => slot.is_mine and slot.status is :claimed(_))?.position
}
