# Frames That Fit This Rider

Narrows a builder's past bicycle designs to those that can put the saddle and handlebars where a
new rider needs them.

    stet build
    tmp/main example
