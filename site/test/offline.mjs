#!/usr/bin/env node
// After one visit at home, the built site works in a store that has no signal.
import { once } from "node:events";
import { mkdtempSync, readFileSync, rmSync, statSync } from "node:fs";
import { createServer } from "node:http";
import { tmpdir } from "node:os";
import { extname, join } from "node:path";
import { withBrowser } from "./support/chromium.mjs";

const { SITE } = process.env;
const types = { ".html": "text/html", ".js": "text/javascript", ".css": "text/css" };

let signal;
const server = createServer((request, response) => signal(request, response));
await once(server.listen(0, "127.0.0.1"), "listening");
const origin = `http://127.0.0.1:${server.address().port}`;

// Nothing may be kept in the browser's own cache, which could hide a gap in the service worker's.
function goodSignal(request, response) {
  const asked = join(SITE, new URL(request.url, origin).pathname);
  const isFile = statSync(asked, { throwIfNoEntry: false })?.isFile();
  const file = isFile ? asked : join(SITE, "index.html");
  response.writeHead(200, {
    "content-type": types[extname(file)] ?? "application/octet-stream",
    "cache-control": "no-store",
  });

  response.end(readFileSync(file));
}

function noSignal(request) { request.socket.destroy(); }

// A request goes out, and no answer ever comes.
function weakSignal() {}

async function visitAtHome(tab) {
  await tab.visit(origin);
  await tab.sees("Buy 6");
  await tab.until("the service worker", async () => {
    const registration = await navigator.serviceWorker.getRegistration();
    return registration?.active?.state === "activated";
  });
}

// She has only seen the Aisle, so the other screens have to have been fetched for her.
async function openEveryScreen(tab) {
  for (const [address, text] of [
    ["/", "Buy 6"],
    ["/pantry", "3 days of supply"],
    ["/trip", "in all"],
    ["/book", "Toilet paper"],
    ["/book/2", "Shrunk from 18 oz to 15.5 oz"],
    ["/basket?range=quarter", "Today, at usual prices"],
    ["/settings", "This book has 9 items"],
  ]) {
    await tab.visit(origin + address);
    await tab.sees(text);
  }

  await tab.until("the styles", () => getComputedStyle(document.body).getPropertyValue("--paper"));
  await tab.until("the icon", async () => (await fetch("/icon.png")).ok);
}

async function notePrice(tab) {
  await tab.visit(origin);
  await tab.click("Start my own book");
  await tab.sees("Copy a shelf tag");
  await tab.type("Item", "Tea");
  await tab.type("Store", "Corner");
  await tab.type("Package size", "4");
  await tab.type("Price for one", "5");
  await tab.sees("First price");
  await tab.click("Save price");
  await tab.sees("Note another");
}

async function findPriceAgain(tab) {
  await tab.visit(`${origin}/settings`);
  await tab.sees("This book has 1 item and 1 price.");
}

const profile = mkdtempSync(join(tmpdir(), "price-book-"));
try {
  // The browser is started afresh for each step, so only what it has stored can help.
  for (const [network, step] of [
    [goodSignal, visitAtHome],
    [noSignal, openEveryScreen],
    [noSignal, notePrice],
    [weakSignal, findPriceAgain],
  ]) {
    console.log(`${step.name}, with ${network.name}`);
    signal = network;
    await withBrowser(profile, step);
  }
} finally {
  server.close();
  server.closeAllConnections();
  rmSync(profile, { recursive: true, maxRetries: 5 });
}
