import ./stage
import ./stair_view { BallPicture, StairPicture }

view Page() {
  <main class="dark">
    <section class="stage" aria-label="The stair">
      <header>
        <h1>"The Endless Bouncing Stair"</h1>
      </header>
      <div class="scene">
        <StairPicture stair={stage.stair}>
          <BallPicture flight={stage.demo} camera={stage.stair.camera} hue={20}/>
        </StairPicture>
      </div>
    </section>
  </main>
}
