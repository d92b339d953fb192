// The words that go with each night.
import ./rules/night { Day }

// `opening` sets the scene, `advice` teaches what's new, and `ending` is the reward.
pub data Chapter { title: Text, opening: Text, advice: Text, ending: Text }

pub fn chapter_for(day: Day) -> Chapter {
  match day {
    :monday => Chapter {
      title: "The new tenant",
      opening: "Lottie taps a bar. Downstairs, Mr. Grimsby answers it with a broom.",
      advice: "Fill in their hits, and name the trick in each reply. They strike together on the "
        + "sparks and nowhere else, so start there. Along the ribbon, she borrows half of his reply.",
      ending: "Silence. Then, faintly, the sound of a man sweeping up plaster.",
    }
    :tuesday => Chapter {
      title: "A note under the door",
      opening: "“Some of us are trying to sleep,” it says. She reads it in her tap shoes.",
      advice: "Mark the rests as you find them. A row's total can then tell you the hits that are left.",
      ending: "A second note arrives. It says, “You rushed the third bar.”",
    }
    :wednesday => Chapter {
      title: "He's been practicing",
      opening: "The replies are getting crisper. The cat has moved to the far end of the chair.",
      advice: "When you're stuck, press Pencil, try a trick and follow its threads. If it "
        + "clashes, rule it out.",
      ending: "Lottie writes his last reply on her cuff, so as not to forget it.",
    }
    :thursday => Chapter {
      title: "Light fingers, light feet",
      opening: "She has started stealing his openings as well as his endings.",
      advice: "From tonight, a ribbon may come from either half of a reply. Follow it both ways.",
      ending: "“That was my phrase,” he tells the cat. He sounds almost proud.",
    }
    :friday => Chapter {
      title: "The landlord's rug",
      opening: "The landlord has heard enough, and sends up a rug. It's far too small.",
      advice: "The rug hides one bar's sparks, so there they may strike together on any beat.",
      ending: "The rug has helped a great deal. They can both hear the bass notes now.",
    }
    :saturday => Chapter {
      title: "A better broom",
      opening: "He was seen at the hardware store, testing handles against the ceiling.",
      advice: "You may have to try a single beat. Press Pencil, see where it leads, and rule "
        + "it out if it clashes.",
      ending: "Across the street, somebody opens a window and applauds.",
    }
    :sunday => Chapter {
      title: "The duet",
      opening: "It's past eleven, and she hasn't begun. From below comes one small, polite knock.",
      advice: "There are six bars and two rugs. If one bar won't give, work from its neighbors.",
      ending: "One more note under the door: “Same time tomorrow?”",
    }
  }
}
