import ../rules/rating { margin }
import ../state/document
import ./noise_map { NoiseScale }

pub view Legend() {
  limit = document.plan.floor.limit

  <div class="legend">
    <span><i class="dot rated-quiet"></i>"Quiet"</span>
    <span><i class="dot rated-borderline"></i>"Borderline, {limit - margin}+ dB"</span>
    <span><i class="dot rated-overheard"></i>"Overheard, {limit}+ dB"</span>
    <span><i class="line partition"></i>"Partition"</span>
    <span><i class="line screen"></i>"Screen"</span>
    if not document.plan.floor.out_of_service.is_empty() {
      <span><b class="cross">"✕"</b>"Out of service"</span>
    }
    <span><b class="arrow">"⟶"</b>"From worst neighbor"</span>
    <NoiseScale/>
  </div>
}
