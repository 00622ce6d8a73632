// Works the page's controls, and reads what it shows. This runs before the page, in every script.

// A slider is found as itself, and a radio button or a switch as the label round it.
window.control = name => [...document.querySelectorAll("button, input, label")]
  .find(it => (it.ariaLabel ?? it.labels?.[0]?.innerText ?? it.innerText).trim() == name
    && (it.localName != "label" || it.control.type != "range"))

window.press = (...names) => names.forEach(name => control(name).click())

window.slide = (name, value) => {
  const slider = control(name)
  slider.value = value
  slider.dispatchEvent(new Event("input", { bubbles: true }))
}

window.pointOn = (name, across, down) => {
  const box = control(name).getBoundingClientRect()
  return [box.x + box.width * across, box.y + box.height * down]
}

// This works out where a weight hangs at rest, as stage.stet does. It may be between two weights.
window.weightAt = (arm, weight, gapsAside) => {
  const box = document.querySelector("canvas").getBoundingClientRect()
  const [width, height, outward] = [Math.round(box.width), Math.round(box.height), arm - 4.5]
  const gap = Math.min(width / 9.5, height / 6.5), elbow = height / 4 * (1.3 - 0.028 * outward ** 2)
  return [box.x + width / 2 + (outward + gapsAside) * gap,
          box.y + elbow + (weight + 1) * (height - 92 - elbow) / 48]
}

window.litKeys = () => [...document.querySelectorAll(".piano [aria-pressed=true]")].map(key => key.ariaLabel)
window.knots = () => [...document.querySelectorAll(".clinging")].map(link => link.ariaLabel)
window.isRippling = () => [...document.querySelectorAll("polyline")]
  .some(line => [...line.points].some(point => point.y != 0))

window.waitForFrames = async count => {
  for (let frame = 0; frame < count; frame++) await new Promise(requestAnimationFrame)
}

// The arms go by this clock, which a script can put forward to save waiting.
{
  const realNow = performance.now.bind(performance)
  let skipped = 0
  performance.now = () => realNow() + skipped
  window.skipSeconds = seconds => { skipped += 1000 * seconds }
}
