# Ten seconds of a watch that fetches a song and plays it.
run 10s

# Core 0 reads a sensor, whose answer comes soon after each request.
timer     core=0 every=50ms work=100us name=sensor
interrupt core=0 every=50ms at=400us work=200us name=sensor

# Core 1 serves the radio, which is quiet apart from the download.
timer     core=1 every=100ms work=300us name=beacon
interrupt core=1 every=500us jitter=300us at=1s until=3s work=40us name=radio

# Core 2 plays the song, and has to wake quickly while it does.
task      core=2 limit=200us at=4s until=9s name=audio
interrupt core=2 every=20ms at=4s until=9s work=600us name=audio

# Core 3 redraws the face, and handles a touch now and then.
timer     core=3 every=1s work=8ms name=face
interrupt core=3 every=700ms jitter=600ms at=350ms work=2ms name=touch
