// The shading under the furniture, which shows where the voices go.
import worker
import ../rules/voice_map { Band, Scene, band_levels }
import ../state/document
import ../state/viewing

// With an agent selected, the map shows where their voice alone goes.
live scene = voice_map.scene_of(document.plan, viewing.time, viewing.focused?.agent)

pub view NoiseMap() {
  var bands = List<Band>()
  var mapped: Scene? = none

  // A map is always finished before the newest scene is begun, so it keeps moving during a drag.
  task keep_up {
    run while @mapped != @scene

    while @mapped != @scene {
      next = copy @scene
      @bands = await worker.run(() => next.bands()) else next.bands()
      @mapped = next
    }
  }

  <g class="bands">
    for band in @bands { <path class="band band-{band.level}" d={band.outline}/> }
  </g>
}

pub view NoiseScale() {
  <span class="scale">
    <span class="whose">
      if viewing.focused is some(reading) {
        "{viewing.name_of(reading.agent)}'s voice, dB"
      } else {
        "All voices, dB"
      }
    </span>
    <span class="swatches">
      for level in band_levels { <span class="swatch band-{level}">{level}</span> }
    </span>
  </span>
}
