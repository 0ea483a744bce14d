/* On a phone, the frame is as high as the zoomed picture, and a finger can scroll the page past it. */
:global(.tall .zoomable-frame) { height: var(--readable-height) }
:global(.sideways .zoomable-frame) { touch-action: pan-y }
