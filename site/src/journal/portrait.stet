import ../rules/nests { Species }
import ../scene/figures { standing }

pub view Portrait(species: Species) {
  <svg class="portrait {species.name}" viewBox="-21 -32 40 40" aria-hidden="true">
    for i, patch in standing(species).patches key i { <path fill={patch.color} d={patch.path}/> }
  </svg>
}
