// The pictures of leaves and sprigs. Their colours are in pictures.css.
import ../drawing/leaf
import ../drawing/lens
import ../drawing/stem
import ../rules/sprig { Feature, Sprig }

// A leaf with its stalk. The blade begins at the origin, and points up.
view Leaf(sprig: Sprig) {
  <path class="blade" d={leaf.outline_path(sprig)}/>
  <path class="fold" d={leaf.half_path(sprig)}/>
  <path class="veins" d={leaf.veins_path(sprig)}/>
  <path class="midrib" d={leaf.midrib_path(sprig)}/>
  <path class="stalk" d="M0,30 V-1"/>
}

// The part of the plane that a leaf's picture shows.
pub data Frame { left: F64, top: F64, width: F64, height: F64 }

pub const leaf_frame = Frame { left: -160.0, top: -315.0, width: 320.0, height: 355.0 }

// `dashed` is another leaf, whose outline is drawn over this one.
pub view LeafPicture(sprig: Sprig, dashed: Sprig? = none) {
  <svg
    class="leaf-picture"
    viewBox="{leaf_frame.left} {leaf_frame.top} {leaf_frame.width} {leaf_frame.height}"
    aria-hidden="true"
  >
    <Leaf sprig={sprig}/>
    if dashed is some(other) { <path class="dashed-leaf" d={leaf.outline_path(other)}/> }
  </svg>
}

pub view SprigPicture(sprig: Sprig) {
  <svg class="sprig-picture" viewBox="-160 -15 320 495" aria-hidden="true">
    <Foliage sprig={sprig} is_behind={true}/>
    <path class="stem" d={stem.path}/>
    <Foliage sprig={sprig} is_behind={false}/>
    for i, node in stem.nodes(sprig) key i {
      <circle class="node" cx={node.x} cy={node.y} r="4.5"/>
    }
    <rect class="tape" x="-26" y="432" width="54" height="15" transform="rotate(-9 0 440)"/>
  </svg>
}

view Foliage(sprig: Sprig, is_behind: Bool) {
  for i, placed in stem.placements(sprig) if placed.is_behind == is_behind key i {
    scale = placed.size / leaf.length
    <g
      class="placed"
      class.behind={is_behind}
      transform="translate({placed.node.x} {placed.node.y}) rotate({placed.lean}) scale({scale}) translate(0 -30)"
    >
      <g class="unfurling" style.animation-delay="{i * 35}ms"><Leaf sprig={sprig}/></g>
    </g>
  }
}

// The view through a hand lens, of a square with this centre and half this side.
view Lens(sprig: Sprig, x: F64, y: F64, radius: F64) {
  <svg
    class="lens"
    viewBox="{x - radius} {y - radius} {radius * 2.0} {radius * 2.0}"
    aria-hidden="true"
  >
    <Leaf sprig={sprig}/>
  </svg>
}

pub view TipLens(sprig: Sprig) {
  radius = lens.tip_radius(sprig)

  <Lens sprig={sprig} x={0.0} y={radius * 0.55 - leaf.length} radius={radius}/>
}

pub view EdgeLens(sprig: Sprig) {
  centre = lens.edge_centre(sprig)

  <Lens sprig={sprig} x={centre.x} y={centre.y} radius={lens.edge_radius(sprig)}/>
}

// The picture that shows this feature best.
pub view FeaturePicture(sprig: Sprig, feature: Feature) {
  <div class="feature-picture">
    match feature {
      :shape => <LeafPicture sprig={sprig}/>
      :edge => <EdgeLens sprig={sprig}/>
      :tip => <TipLens sprig={sprig}/>
      :arrangement => <SprigPicture sprig={sprig}/>
    }
  </div>
}
