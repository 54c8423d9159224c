#!/usr/bin/env node
// Plays with forced colors on, light and then dark, and judges what shows by its pixels.
import { withGame } from "./support/chromium.mjs"

// These are ratios of contrast, as WCAG measures it.
const easyToSee = 4.5
const unseen = 1.5

const controls = "button, input, [role=tab]"

// This runs in the page. It gives each element's name, the most contrast among its contents, and
// the contrast between its middle and its corner.
async function measure(png, selector) {
  const bytes = Uint8Array.from(atob(png), letter => letter.charCodeAt(0))
  const picture = await createImageBitmap(new Blob([bytes]))
  const pen = new OffscreenCanvas(picture.width, picture.height).getContext("2d")
  pen.drawImage(picture, 0, 0)
  const linear = value => (value <= 10 ? value / 3295 : ((value + 14) / 269) ** 2.4)
  const contrast = (...lights) => (Math.max(...lights) + 0.05) / (Math.min(...lights) + 0.05)
  return [...document.querySelectorAll(selector)].map(element => {
    const contents = new Range()
    contents.selectNodeContents(element)
    const box = (element.hasChildNodes() ? contents : element).getBoundingClientRect()
    const area = [box.x, box.y, box.width, box.height].map(side => side * devicePixelRatio)
    const { data, width, height } = pen.getImageData(...area)
    const lights = Array.from({ length: width * height }, (_, i) => {
      const [red, green, blue] = [...data.slice(4 * i, 4 * i + 3)].map(linear)
      return 0.2126 * red + 0.7152 * green + 0.0722 * blue
    })

    return {
      name: element.ariaLabel ?? (element.textContent || element.outerHTML),
      most: contrast(...new Set(lights)),
      middle: contrast(lights[(height >> 1) * width + (width >> 1)], lights[0]),
    }
  })
}

async function play(theme, send) {
  async function run(code, ...values) {
    const expression = `(${code})(...${JSON.stringify(values)})`
    const reply = await send("Runtime.evaluate", {
      expression, awaitPromise: true, returnByValue: true,
    })

    if (reply.exceptionDetails) throw new Error(reply.exceptionDetails.exception.description)
    return reply.result.value
  }

  // Waits for the element that shows these words, or has them as its label.
  async function boxOf(selector, words = "") {
    for (;;) {
      const box = await run((selector, words) => [...document.querySelectorAll(selector)]
        .find(element => (element.ariaLabel ?? element.textContent).includes(words))
        ?.getBoundingClientRect().toJSON(), selector, words)
      if (box) return box
    }
  }

  function mouse(type, x, y) {
    return send("Input.dispatchMouseEvent", { type, x, y, button: "left", clickCount: 1 })
  }

  async function drag(places) {
    await mouse("mousePressed", ...places[0])
    for (const place of places) await mouse("mouseMoved", ...place)
    await mouse("mouseReleased", ...places.at(-1))
  }

  async function click(words) {
    const box = await boxOf("button, [role=tab], label", words)
    await drag([[box.x + box.width / 2, box.y + box.height / 2]])
  }

  async function draw(route) {
    const box = await boxOf("#toaster")
    await drag(route.split(" ").map(peg => [
      box.x + ((104 + 64 * "ABCDEFGHIJKL".indexOf(peg[0])) * box.width) / 1000,
      box.y + ((196 + 64 * "12345678".indexOf(peg[1])) * box.width) / 1000,
    ]))
  }

  async function look(selector) {
    await run(() => document.getAnimations().forEach(animation => animation.finish()))
    const { data } = await send("Page.captureScreenshot")
    const found = await run(measure, data, selector)
    expect(found.length > 0, `nothing matches ${selector}`)
    return found
  }

  function expect(holds, complaint) {
    if (holds) return
    console.error(`${theme}: ${complaint}`)
    process.exitCode = 1
  }

  async function expectEasyToSee(selector, when) {
    for (const { name, most } of await look(selector)) {
      expect(most >= easyToSee, `${when}, ${name} has a contrast of ${most.toFixed(1)}`)
    }
  }

  // A star that's won is solid, and any other is an outline.
  async function expectStars(won) {
    const shown = (await look(".stars span")).map(({ most, middle }) => {
      if (middle >= easyToSee) return "★"
      return middle < unseen && most >= easyToSee ? "☆" : "?"
    })

    const right = "★".repeat(won).padEnd(24, "☆")
    expect(shown.join("") === right, `the stars are ${shown.join("")}, and not ${right}`)
  }

  await boxOf("#toaster")
  await expectStars(0)
  await expectEasyToSee(controls, "in a new game")
  await draw("C1 E1 E7 J7 J2")

  // With no more frames, the socks can't pop up by themselves while a slow machine is looking.
  await run(() => { window.requestAnimationFrame = () => 0 })

  // Between them, these show each button in every state that it has. The pointer is left on the one
  // that was clicked, so each is also seen under it.
  for (const words of [
    "Sound", "Sound", "Hint", "Drying map", "Clear", "Undo", "Toast!", "Skip to the pop", "Hint",
    "Marge", "Pip", "Restore my best",
  ]) {
    await click(words)
    await expectEasyToSee(controls, `after ${words}`)
    if (["Skip to the pop", "Marge"].includes(words)) await expectStars(2)
  }

  await click("How to play")
  await expectEasyToSee("dialog button", "in the instructions")
}

for (const theme of ["light", "dark"]) {
  const media = { "forced-colors": "active", "prefers-color-scheme": theme }
  await withGame(media, send => play(theme, send))
}
