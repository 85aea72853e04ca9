/* It's the last digits that tell tags apart, so they mustn't be cut off. */
.line-name { overflow-wrap: anywhere }
