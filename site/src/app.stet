// The page's layout.
import widgets/dialog
import widgets/toasts
import widgets/tooltips
import ./cards { Cards, Chores }
import ./clock { Pace }
import ./close_up
import ./cloths { Cloths }
import ./guide { Guide }
import ./keeper
import ./loom { LoomDialog }
import ./reel { ReelDialog }
import ./scene { StandPane, TreePane }
import ./shelf { Shelf }
import ./tools { Feeds, TwigTools }
import ./words

view Page() {
  <main>
    <header>
      <hgroup>
        <h1>"One Long Silk Thread"</h1>
        <p>"What a silkworm eats, it spins. What it spins, you unwind."</p>
      </hgroup>
      <PaceButtons/>
    </header>
    if keeper.notice.is_showing {
      <div class="alert warning rescue" role="alert">
        <p>{words.rescue(keeper.notice.skeins, keeper.notice.cloths)}</p>
        <button class="small" on.click={keeper.dismiss_notice()}>"Dismiss"</button>
      </div>
    }
    <div class="room">
      <TreePane/>
      <StandPane/>
      <Feeds/>
      <TwigTools/>
    </div>
    <aside><Cards/><Chores/></aside>
    <div class="shelves">
      <Shelf/>
      if not keeper.loom.cloths.is_empty() { <Cloths/> }
    </div>
    <Guide/>
    match close_up.subject {
      some(:silk(spinner)) => <ReelDialog key={spinner.text()} spinner={spinner}/>
      // These share a dialog, which stays open as a piece becomes a cloth.
      some(subject) => <LoomDialog
        finished={if subject is :cloth(name) { some(name) } else { none }}
      />
      none => {}
    }
    <dialog.ConfirmDialog/>
    <toasts.ToastList/>
    <tooltips.Tooltips/>
  </main>
}

view PaceButtons() {
  <div class="segmented" role="group" aria-label="Pace">
    for pace in Pace.all {
      <button aria-pressed={clock.pace == pace} on.click={clock.set_pace(pace)}>
        {pace.label}
      </button>
    }
  </div>
}
