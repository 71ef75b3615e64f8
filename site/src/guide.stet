// How to raise a silkworm and weave its silk, in five short parts.

pub view Guide() {
  <section class="guide" aria-label="How it works">
    <div>
      <h2>"Feed"</h2>
      <p>
        "A silkworm eats fifteen leaves and molts four times. Each leaf becomes a stripe of its "
        "thread. A picked leaf takes 70 seconds to grow back, so share them out: one who goes "
        "hungry comes to no harm, but spins a shorter stripe."
      </p>
    </div>
    <div>
      <h2>"Build"</h2>
      <p>
        "A corner has an anchor wherever a twig crosses its ring. A grown caterpillar climbs to the "
        "nearest corner with three to spare. Anchors all round make a cocoon, a wide gap makes a "
        "sheet, and six leave room for a tangled double."
      </p>
    </div>
    <div>
      <h2>"Watch"</h2>
      <p>
        "Each family lays figure eights in its own pattern, so the same meals give each a different "
        "thread. The moth slips out without breaking the strand, and lays an egg that inherits the "
        "pattern."
      </p>
    </div>
    <div>
      <h2>"Unwind"</h2>
      <p>
        "Turn the reel, and every meter comes off in the order that it was spun. The room waits "
        "while you're at the reel or away, and this browser keeps it for your next visit."
      </p>
    </div>
    <div>
      <h2>"Weave"</h2>
      <p>
        "Open the loom from the shelf, and choose skeins for the warp, which runs down and up, and "
        "the weft, which runs across. Each throw of the shuttle adds a row. Until the last, you can "
        "unpick it and get all the silk back. After that, used-up skeins can be cleared away from "
        "the shelf, which changes no cloth."
      </p>
    </div>
  </section>
}
