// After a round about a gap: her sprig, the one that she was asked about, and the glossary's.
import ../rules/borders { example }
import ../rules/gap { Gap }
import ../rules/glossary { term_of }
import ./pictures { FeaturePicture }

pub view Between(gap: Gap) {
  live term = gap.stray.term
  live stops = [
    (gap.stray.sprig, "Your “{@term.name}”"),
    (gap.specimen.sprig, "This one: {term_of(gap.specimen.sprig, @term.feature).name}"),
    (example(@term), "The glossary's “{@term.name}”"),
  ]

  <div class="between">
    for i, (sprig, caption) in @stops key i {
      <figure>
        // All three are on the same plain sprig, so that only this feature differs.
        <div>
          <FeaturePicture
            sprig={gap.specimen.sprig.grafted(@term.feature, sprig)}
            feature={@term.feature}
          />
        </div>
        <figcaption>{caption}</figcaption>
      </figure>
    }
  </div>
}
