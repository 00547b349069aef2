// After a round "between": her sprig, the one that she was asked about, and the glossary's.
import ../rules/between { Between }
import ../rules/borders { example }
import ../rules/glossary { term_of }
import ./pictures { FeaturePicture }

pub view BetweenPictures(between: Between) {
  live term = between.wrong_use.term
  live stops = [
    (between.wrong_use.sprig, "Your “{@term.name}”"),
    (between.specimen.sprig, "This one: {term_of(between.specimen.sprig, @term.feature).name}"),
    (example(@term), "The glossary's “{@term.name}”"),
  ]

  <div class="between">
    for i, (sprig, caption) in @stops key i {
      <figure>
        // All three are on the same plain sprig, so that only this feature differs.
        <div>
          <FeaturePicture
            sprig={between.specimen.sprig.grafted(@term.feature, sprig)}
            feature={@term.feature}
          />
        </div>
        <figcaption>{caption}</figcaption>
      </figure>
    }
  </div>
}
