Level: A2

Last summer Maria travelled to Lisbon by train. When she arrived at the hotel, she could
not find her bag. It was small and {grey|gray|green}, and her passport was inside it. She
walked back to the station and asked a man at the ticket office. He smiled and opened a
cupboard behind him. Maria was so happy that she bought him a cup of coffee.
